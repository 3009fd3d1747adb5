// When an edit makes a policy another one than its umbrellas were verified over.
import ../share/terms { Terms }
import ./spelling { key_of }

// It has another insurer, number or type. Another spelling isn't enough.
pub fn is_another_policy(was: Terms, now: Terms) -> Bool {
  key_of(was.insurer) != key_of(now.insurer)
    or key_of(was.number) != key_of(now.number)
    or was.own_type() != now.own_type()
}
