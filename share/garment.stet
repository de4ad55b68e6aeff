// What the team is told about a sample. A form shows the message that follows each `where`.

pub type Kind = dress | blouse | tee | knit | jacket | coat | trousers | skirt | other

pub type Color =
  | black
  | ivory
  | gray
  | camel
  | brown
  | red
  | burgundy
  | pink
  | orange
  | yellow
  | olive
  | green
  | sky
  | navy
  | lilac
  | patterned

pub type Name = Text
  where not it.is_blank() and it.char_count() <= 80, "Enter a name of up to 80 characters."

pub type Notes = Text where it.char_count() <= 1_000, "Keep the notes to 1,000 characters."

pub type Lira = Decimal(2)
pub type Price = Lira where 0 < it <= 1_000_000, "Enter a price above 0, up to 1,000,000."

pub type Pieces = Int where 1 <= it <= 1_000_000, "Enter a whole number from 1 to 1,000,000."

// `target` is how many pieces have to sell for a yes to be right.
pub data Garment {
  name: Name,
  kind: Kind = :dress,
  color: Color = :black,
  price: Price,
  target: Pieces,
  notes: Notes = "",
}
