// How a garment is described, in the reader's language.
import locale
import messages { translate }
import ../../share/garment { Color, Garment, Kind }

table Say                          | text: Literal? {
  target(pieces: Int)              | `Target {pieces, number}`
  pieces(count: Int)               | `{count, plural, one {# piece} other {# pieces}}`
  period(pieces: Text, weeks: Int) | `{pieces} in {weeks, plural, one {# week} other {# weeks}}`
}

Say is translated

pub table kind_name(kind: Kind) -> Text {
  :dress    => translate("Dress")
  :blouse   => translate("Blouse")
  :tee      => translate("T-shirt")
  :knit     => translate("Knitwear")
  :jacket   => translate("Jacket")
  :coat     => translate("Coat")
  :trousers => translate("Trousers")
  :skirt    => translate("Skirt")
  :other    => translate("Other")
}

pub table color_name(color: Color) -> Text {
  :black     => translate("Black")
  :ivory     => translate("Ivory")
  :gray      => translate("Gray")
  :camel     => translate("Camel")
  :brown     => translate("Brown")
  :red       => translate("Red")
  :burgundy  => translate("Burgundy")
  :pink      => translate("Pink")
  :orange    => translate("Orange")
  :yellow    => translate("Yellow")
  :olive     => translate("Olive")
  :green     => translate("Green")
  :sky       => translate("Sky blue")
  :navy      => translate("Navy")
  :lilac     => translate("Lilac")
  :patterned => translate("Patterned")
}

// The sign is written here, since English would otherwise show "TRY".
pub fn price(garment: Garment) -> Text { "₺{locale.number(garment.price, decimals: 2)}" }

// A sample has `weeks` if it's in a collection.
pub fn pieces(count: Int, weeks: Int?) -> Text {
  amount = say(:pieces(count))
  if weeks is some(period) { say(:period(amount, period)) } else { amount }
}

pub fn target(count: Int) -> Text { say(:target(count)) }

pub fn price_and_target(garment: Garment) -> Text { "{price(garment)} · {target(garment.target)}" }

pub fn summary(garment: Garment) -> Text {
  "{kind_name(garment.kind)} · {color_name(garment.color)} · {price_and_target(garment)}"
}
