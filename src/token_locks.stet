// Keeps a write from outlasting its token. Each write shares a lock on its caller's account, and a
// request that revokes or replaces a token takes that lock alone.
part of access

// `sign_in` only saw the token as the request arrived. This checks it in the write's own
// transaction, and keeps it from changing until the commit.
fn hold_token(edit tx: Tx, bearer: Bearer) {
  holder = holder_of(bearer) else return

  // Unlike a row's lock, this is granted in order, so a stream of writes can't delay a revocation
  // for good.
  _ = tx.one<Int>("select 1 from pg_advisory_xact_lock_shared({lock_key(bearer.account_id)})")

  // A plain read would miss a revocation since the transaction's snapshot, and this starts it again
  // instead. `token_hash` is unique, so it's one of the keys, and a new name isn't held up.
  if tx.one<Int>("select id from {holder} for key share") is none { fail token_ended() }
}

// Waits for that account's writes to end, and makes its next ones wait for this transaction.
fn stop_writes_of(edit tx: Tx, account_id: Int) {
  _ = tx.one<Int>("select 1 from pg_advisory_xact_lock({lock_key(account_id)})")
}

type LockKey {}

// Every copy of the server has to use the same key, including an older one during an upgrade.
fn lock_key(account_id: Int) -> sql.Fragment<LockKey> { "hashtextextended('token', {account_id})" }

// If a request has waited for three seconds, the library looks its token up again. When that's
// gone, it fails with 503, which would invite a retry. This returns a 401 in place of that, and any
// other failure as it is. It holds no lock, so it can only choose the error for a failed request.
pub fn as_401_if_token_ended(take failure: error.Error, bearer: Bearer) -> error.Error {
  if failure.cause is not :not_started { return failure }
  holder = holder_of(bearer) else return failure
  if db.one<Int>("select id from {holder}") is none { token_ended() } else { failure }
}

fn token_ended() -> error.Error { error.new(401, "That token has been revoked or replaced.") }
