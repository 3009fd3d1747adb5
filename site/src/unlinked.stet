// An account that isn't linked gets empty lists, which would read as if nothing were short.
import ../../src/account { Me }

pub fn is_unlinked(me: Me) -> Bool { not me.is_office and me.employer is none }

// This takes the place of a list of these things.
pub view NotLinked(things: Str, opening: Str = "Your account isn't linked.") {
  <p class="empty">
    "{opening} Ask the builder's office to link your account to your company, and its {things} will show here."
  </p>
}
