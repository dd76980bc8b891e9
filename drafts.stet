// Turns a record's fields into steps, and those into its layout, however the fields were placed.

part of ptrmap

// A record whose fields are being added, from the lowest offset to the highest.
type Draft {
  steps: List<Step>,        // One for each field that has references at length 0.
  misaligned: Int? = none,  // The first of those that's off a word. Any other fault is named first.
  end: ProofOnly<Int>,      // Where the last field ends, or its header if it's open.
}

// A record's open field, and its position in the caller's list.
data OpenField { index: Int, field: Field }

// Returns an empty draft, with room for this many fields that hold references.
inline fn Draft.new(room: Int) -> Draft {
  claim result.steps == [] and result.misaligned is none and result.end == 0

  // One more is for the last step, which may be an open field's or be dropped again.
  var steps = List<Step>()
  steps.reserve_exact(room + 1)
  Draft { steps, end: proof_only(0) }
}

// Adds the field that's at `index` in the caller's list. It can't begin before the last one ends.
inline fn Registry.add_field(self, edit draft: Draft, index: Int, field: Field) {
  proved require @is_draft(draft), @knows(field.layout)
  proved require 0 <= draft.end <= field.offset <= Int.max_value() - field.layout.size
  claim @is_draft(draft) and draft.end == field.offset + @head(field.layout).size
  claim (draft.misaligned is none)
    == ((old draft).misaligned is none and @head_may_start_at(field.layout, field.offset))
  claim if draft.misaligned is none {
    @offsets_in(draft) == @offsets_in(old draft) + shifted(@offsets(field.layout), field.offset)
  }

  // Whether a field holds references is hard to predict, so nothing here branches on it. Each
  // field's step is added, and is dropped again if it's empty.
  references = @references_of(field.layout)
  has_references = Int(not references.is_empty())
  if (field.offset & (@word_size - 1)) * has_references != 0 {
    draft.misaligned = draft.misaligned else index
  }

  step = @patterns.step_at(references, field.offset >> @shift())
  kept = draft.steps.size + has_references
  draft.steps.push(step)
  draft.steps.truncate(kept)

  proof whole_words(@word_size, field.offset)
  proof if draft.misaligned is none {
    one_more_field(self, (old draft).steps, @offsets_in(old draft), (old draft).end, field, step)
  }

  draft.end = proof_only(field.offset + @head(field.layout).size)
}

// Returns the record's layout, unless a reference would be off a word at some length.
fn Registry.finish(edit self, take draft: Draft, size: Int, align: Int, open: OpenField?) -> Layout
    fails Problem {
  proved require @is_draft(draft), is_possible(size, align), draft.end <= size
  proved require if open is some(last) { @may_end_with(last.field, draft.end, size) }
  claim @keeps_layouts_of(old self)
  claim fails
    == ((old draft).misaligned is not none
      or (open is some(last)
        and (old self).needs_length(last.field.layout)
        and last.field.offset % @word_size != 0))
  claim if succeeds {
    @knows(result)
      and @offsets(result) == (old self).offsets_in(old draft)
      and (result.size, result.align) == (size, align)
  }

  claim if succeeds {
    if open is some(last) {
      @has_array_of(result, last.field.layout, last.field.offset)
    } else {
      not result.is_open()
    }
  }

  if draft.misaligned is some(index) { fail :misaligned_field(index) }
  OpenField { index, field } = open else return Layout.of_fixed(@fixed_record(draft, size, align))

  // All that comes before the open field's array is the record's header.
  proof known_head(self, field.layout)
  inner = @parts(field.layout) else panic("an open field's parts are known")
  if not inner.element.references.is_empty() and field.offset % @word_size != 0 {
    fail :misaligned_field(index)
  }

  head = @fixed_record(draft, field.offset + inner.head.size, 1)
  @open_layout(size, align, Parts { head, element: inner.element })
}

// Returns a draft as a fixed layout, which is either the whole record or an open one's header.
inline fn Registry.fixed_record(
  edit self,
  take draft: Draft,
  size: Int,
  align: Int,
) -> FixedLayout {
  proved require @is_draft(draft), draft.misaligned is none, draft.end <= size, align >= 1
  claim @keeps_layouts_of(old self) and result.size == size and result.align == align
  claim is_known(@patterns, @word_size, result)
    and @fixed_offsets(result) == (old self).offsets_in(old draft)

  if draft.steps.is_empty() { return @stamped(size, align, no_references) }
  step = @patterns.combine(take draft.steps)
  references = @patterns.handle(step)
  proof keeps_layouts(old self, self)
  @stamped(size, align, references)
}
