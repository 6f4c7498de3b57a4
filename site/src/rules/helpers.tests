import ./grant { Grant, Limits }
import ./notation { read_prefix, read_range }

// Each text is a list with spaces between its items.
pub fn grant_of(held: Str, withheld: Str, limits: Limits = Limits {}) -> Grant {
  Grant(
    held.words().list().map(word => read_prefix(word)),
    withheld.words().list().map(word => read_range(word)),
    limits,
  )
}
