import icons { Icon }
import ../../share/pricing { GuestCount }

pub view PartySize(edit size: GuestCount, most: GuestCount) {
  <div class="party-size">
    <button
      type="button"
      class="icon"
      aria-label="One fewer guest"
      disabled={@size == 1}
      on.click={@size = max(1, @size - 1)}
    >
      <Icon name={icons.minus}/>
    </button>
    <input inputmode="numeric" aria-label="Guests in your party" value={edit @size}/>
    <button
      type="button"
      class="icon"
      aria-label="One more guest"
      disabled={@size >= most}
      on.click={@size = min(most, @size + 1)}
    >
      <Icon name={icons.plus}/>
    </button>
  </div>
}
