// Finds out whose token a request has.
part of access

// The admin has no account.
pub type Who = admin | holder(Holder)

// An account, and the token that it was signed in by.
pub type Holder { account_id: Int, token_hash: [u8; 32] }

// The library keeps each caller's idempotency keys under this, so it outlasts a token.
fn Who.library_id(self) -> Text {
  match self {
    :admin => "ADMIN_TOKEN"
    :holder(holder) => "{holder.account_id}"
  }
}

data TokenOwner is Row { id: Int, role: Role }

// The admin's token is a setting. Every other is stored, as its hash.
pub fn sign_in(request: http.SignInRequest, admin_token: keys.Key) -> auth.SignIn<Who> {
  proof = auth.verify_key("ADMIN_TOKEN", request.bearer(), admin_token) catch e {
    return auth.key_unavailable(e)
  }

  if proof is not none {
    return auth.by_proof_lookup_with_id(
      proof,
      _ => :found(Who.admin, admin_rank),
      who => who.library_id(),
    )
  }

  auth.by_hash_with_id(request.bearer(), find_holder, who => who.library_id())
}

fn find_holder(take token_hash: [u8; 32]) -> auth.LookupResult<Who> {
  owner = Accounts.whole().find_by_token<TokenOwner>("token_hash", token_hash) else return :unknown
  :found(:holder(Holder { account_id: owner.id, token_hash }), Int(owner.role))
}

fn holder_of(caller: SignedIn<Who>) -> Holder {
  :holder(holder) = caller.id else panic("only the admin has no account, and the admin has no role")
  holder
}
