// How a gardener describes a plant. A form shows the message that follows each `where`.

pub type BotanicalName = Text
  where not it.is_blank() and it.char_count() <= 80,
    "Enter a botanical name of up to 80 characters."

pub type CommonName = Text where it.char_count() <= 80, "Keep the common name to 80 characters."

pub type Location = Text
  where not it.is_blank() and it.char_count() <= 80, "Say where it grows, in up to 80 characters."

pub type Advice = Text where it.char_count() <= 1_000, "Keep this to 1,000 characters."

pub table Color | label: Str {
  pink          | "Pink"
  white         | "White"
  yellow        | "Yellow"
  orange        | "Orange"
  red           | "Red"
  violet        | "Violet"
  blue          | "Blue"
  green         | "Green"
}

pub data Details {
  name: BotanicalName,
  common_name: CommonName = "",
  location: Location,
  color: Color = :pink,
  advice: Advice = "",
}
