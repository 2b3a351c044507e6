// What people type into the bodies of several routes.
import json { Json }

// The name of an account or a location.
pub type Name = Text
  where not it.is_blank() and it.char_count() <= 200, "must have 1 to 200 characters"

// The body that corrects a name.
pub data NewName is Json { name: Name }

// Why a lesson was voided, or a certificate withdrawn.
pub type Reason = Text
  where not it.is_blank() and it.char_count() <= 1000, "must have 1 to 1000 characters"
