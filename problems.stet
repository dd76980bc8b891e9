// The reasons for a refusal.

part of ptrmap

// Why a description, a length or a size was refused. A field is named by its position in the
// caller's list. More cases may be added, so give a `match` on it an `else`.
pub type Problem =
  | negative_size
  | negative_count
  | bad_alignment
  | too_large
  | misaligned_elements
  | misaligned_field(Int)
  | field_outside(Int)
  | fields_overlap(Int, Int)
  | foreign_layout
  | open_element
  | open_field_not_last(Int)
  | length_needed
  | impossible_size
  | ambiguous_size

Problem is Shown {
  fn text(self) -> Text {
    match self {
      :negative_size => "a size can't be negative"
      :negative_count => "an array's length can't be negative"
      :bad_alignment => "an alignment has to be a power of two that divides the size"
      :too_large => "the type's size doesn't fit in an Int"
      :misaligned_elements => "the elements hold references, but aren't a whole number of words"
      :misaligned_field(field) => "field {field} holds references, but doesn't start on a word"
      :field_outside(field) => "field {field} doesn't lie inside its record"
      :fields_overlap(first, second) => "fields {first} and {second} overlap"
      :foreign_layout => "a layout was made by another registry"
      :open_element => "an array's element can't be open"
      :open_field_not_last(field) => "field {field} is open, but doesn't come after all the others"
      :length_needed => "the references depend on a length, so the layout needs an open map"
      :impossible_size => "no object of this type has that size"
      :ambiguous_size => "two lengths with different references have that size"
    }
  }
}
