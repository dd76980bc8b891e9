// What a body stands for, in a registry's steps and handles. Its lowest two bits are a tag:
//
//   odd                a mask
//   4 * (id + 1)       a call of the routine that has this id
//   4 * (id + 1) + 2   in a Handle, the repeated step that's all of that routine
//   0                  in a Handle, no references
//
// Only this file does arithmetic on the tags. The claims spell them out for themselves.

part of patterns

const tag_count = 4
const repeated_tag = 2

inline fn body_calling(id: RoutineId) -> u64 { tag_count * u64(id + 1) }

// Returns the id of the routine that an even body names, with either tag, or -1 if the body is 0.
inline fn routine_id(body: u64) -> Int { Int(body / tag_count) - 1 }

inline fn has_repeated_tag(body: u64) -> Bool { body % tag_count == repeated_tag }

inline fn with_repeated_tag(call: u64) -> u64 { call + repeated_tag }

inline fn without_repeated_tag(body: u64) -> u64 {
  if has_repeated_tag(body) { body - repeated_tag } else { body }
}
