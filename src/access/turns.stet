// Changes to the register take turns, across all copies of the server. So what a handler has
// checked is still true when it commits, and a long correction can't lose to a stream of readings.
part of access

type Turn = taken | read_only

// The library also admits the sender of a body that's too large, to choose between 403 and 413. It
// does that in a read-only transaction, which needs no turn and can't lock a row.
fn wait_for_turn_unless_read_only(edit tx: Tx) -> Turn {
  lock = tx.one<Int>("""
    select 1 from pg_advisory_xact_lock(hashtext(current_schema() || '.register'))
    where current_setting('transaction_read_only') = 'off'
    """)
  if lock is none { :read_only } else { :taken }
}

// A token may have ended during the wait. If it hasn't, this lock keeps it until the commit.
fn recheck_and_lock_token(edit tx: Tx, holder: Holder) {
  account = tx.one<Int>("""
    select id from {Accounts.rows()} where token_hash = {holder.token_hash} for share
    """)
  if account is none { fail error.new(401, code: "token_ended") }
}
