// How an offer is written on a day of the calendar, for booking and for moving.
import ../../share/pricing { GuestCount }
import ./month_grid { Tile }
import ./offers { Offer }

// A party `is_dearer` if any of its guests would cost more than one point.
pub data Caption { figure: Text, unit: Text = "", detail: Text = "", is_dearer: Bool = false }

// `budget` is what the household can spend. `detail` is shown if the offer has none of its own.
pub fn Caption.new(offer: Offer, party: GuestCount, budget: Int, detail: Str = "") -> Caption {
  match offer {
    :costs(cost) => Caption {
      figure: "{cost}",
      unit: if cost == 1 { "point" } else { "points" },
      detail: if cost > budget { "Too few points" } else { detail },
      is_dearer: cost > party,
    }
    :no_room(0) => Caption { figure: "Full", detail }
    :no_room(left) => Caption { figure: "Only {left} left", detail }
    :closed(reason) => Caption { figure: "Closed", detail: reason }
    :past => Caption { figure: "" }
  }
}

pub view OfferTile(caption: Caption, children: view(), ...button) {
  <Tile
    figure={caption.figure}
    unit={caption.unit}
    detail={caption.detail}
    class.dearer={caption.is_dearer}
    ...
  >
    children()
  </Tile>
}
