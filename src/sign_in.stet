// Finds out whose token a request came with, as the request arrives.
part of access

import keys
import server/auth

// The first migration adds this account.
pub const first_admin_id = 1

// Whose token a request came with. The hash is none for ADMIN_TOKEN.
pub type Bearer { account_id: Int, token_hash: [u8; 32]? }

// The first administrator's token is a setting. Every other is stored, as its hash.
pub fn sign_in(request: http.SignInRequest, admin_token: keys.Key) -> auth.SignIn<Bearer> {
  proof = auth.verify_key("ADMIN_TOKEN", request.bearer(), admin_token) catch e {
    return auth.key_unavailable(e)
  }

  if proof is not none {
    first_admin = Bearer { account_id: first_admin_id, token_hash: none }
    return auth.by_proof_lookup_with_id(proof, _ => :found(first_admin, Int(Role.admin)), id_of)
  }

  auth.by_hash_with_id(request.bearer(), find_bearer, id_of)
}

fn find_bearer(hash: [u8; 32]) -> auth.LookupResult<Bearer> {
  owner = owner_of_token(hash) else return :unknown
  :found(Bearer { account_id: owner.id, token_hash: hash }, Int(owner.role))
}

// Idempotency keys are kept under this, so they outlast a new token.
fn id_of(bearer: Bearer) -> Text { "{bearer.account_id}" }
