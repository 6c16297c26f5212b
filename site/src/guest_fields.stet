// A name and a price for each guest in a party. The fields suggest the household's earlier guests.
import text_search
import widgets/combobox
import ../../share/pricing { Price }
import ../../share/wording
import ../../src/guests { Guest }

const max_suggestions = 8

fn suggestions(known: [Guest], typed: Str, in_party: [Text]) -> List<Text> {
  var names = List<Text>()
  for guest in reverse known {
    is_new = not names.has(guest.name) and not in_party.has(guest.name)
    if is_new and text_search.contains(guest.name, typed) { names.push(guest.name) }
    if names.size == max_suggestions { break }
  }

  names
}

pub view GuestFields(edit names: Map<Int, Text>, prices: [Price], known: [Guest]) {
  <ol class="guest-fields">
    for i, price in prices key i {
      typed = @names.get(i) else ""
      <li>
        <div>
          <combobox.Combobox
            aria-label="Guest {i + 1}"
            placeholder="Guest {i + 1}'s name"
            text={typed}
            options={suggestions(known, typed, @names.values())}
            no_options=""
            on.input={@names[i] = value}
            on.pick={@names[i] = value}
          >
            view row(name) { {name} }
          </combobox.Combobox>
        </div>
        <span class="badge" class.warning={price > 1}>{wording.points(price)}</span>
      </li>
    }
  </ol>
}
