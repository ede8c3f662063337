// Who is calling, and which rows they may reach. A statement takes each table from one of these
// functions, so a handler can't forget the rule.

import error
import json { Json }
import keys
import sql { Row }
import server/auth
import server/db { Tx }
import server/http { SignedIn, Staff }
import server/row
import server/tables
import server/verbs
import ./level { Level, may_open }
import ./parameters

// ## Callers

// The library knows a role by its number, and calls the last one staff.
pub type Role = operator | curator | admin
pub Role is Json
pub Role is Row

// The first migration adds this account, which is an admin.
const admin_id: Str = "1"

// An account, and the hash of the token that signed it in. ADMIN_TOKEN has none.
pub type Bearer { account: Text, token_hash: List<u8>? }

data TokenOwner is Row { id: Int, role: Role }

// The first admin's token is a setting. Every other is stored, as its hash.
pub fn sign_in(request: http.SignInRequest, admin_token: keys.Key) -> auth.SignIn<Bearer> {
  proof = auth.verify_key("ADMIN_TOKEN", request.bearer(), admin_token) catch e {
    return auth.key_unavailable(e)
  }

  if proof is not none {
    return auth.by_proof_lookup_with_id<Bearer>(
      proof,
      _ => :found(Bearer { account: admin_id, token_hash: none }, Int(Role.admin)),
      bearer => bearer.account,
    )
  }

  auth.by_hash_with_id<Bearer>(
    request.bearer(),
    hash => {
      owner = Accounts.whole().find_by_token<TokenOwner>("token_hash", hash) else return :unknown
      :found(Bearer { account: "{owner.id}", token_hash: copy hash[..] }, Int(owner.role))
    },
    bearer => bearer.account,
  )
}

pub data Asking { request: http.Request }

// Anyone with an account.
pub check Member { role: Role, pub readonly clearance: Level }

pub Member is verbs.Caller<Bearer> {
  checks = ["member"]
  fn admit(take by: SignedIn<Bearer>, given: Asking, edit tx: Tx) -> Member {
    let_in(by, given.request, edit tx)
  }
}

// An operator or an admin.
pub check Operator { pub readonly member: Member }

pub Operator is verbs.Caller<Bearer> {
  checks = ["member", "operator"]
  fn admit(take by: SignedIn<Bearer>, given: Asking, edit tx: Tx) -> Operator {
    Operator { member: let_in(by, given.request, edit tx, :operator) }
  }
}

// A curator or an admin.
pub check Curator { pub readonly member: Member }

pub Curator is verbs.Caller<Bearer> {
  checks = ["member", "curator"]
  fn admit(take by: SignedIn<Bearer>, given: Asking, edit tx: Tx) -> Curator {
    Curator { member: let_in(by, given.request, edit tx, :curator) }
  }
}

pub check Admin { staff: Staff<Bearer> }

pub Admin is verbs.Caller<Bearer> {
  checks = ["member", "admin"]
  fn admit(take by: Staff<Bearer>, given: Asking, edit tx: Tx) -> Admin {
    _ = let_in(http.caller_of_staff(by), given.request, edit tx, :admin)
    Admin { staff: by }
  }
}

data Standing is Row { role: Role, clearance: Level, token_hash: List<u8>? }

fn member(caller: SignedIn<Bearer>, edit tx: Tx) -> Member {
  own = Accounts.readable(caller.owner())
  found = row.required(tx.one<Standing>("select role, clearance, token_hash from {own}"))

  // The token may have been revoked or replaced since the request signed in.
  if caller.id.token_hash is some(hash) and found.token_hash != hash {
    fail error.new(401, code: "token_ended")
  }

  Member { role: found.role, clearance: found.clearance }
}

// Every route's caller comes through here. An admin has every role.
fn let_in(
  caller: SignedIn<Bearer>,
  request: http.Request,
  edit tx: Tx,
  needed: Role? = none,
) -> Member {
  found = member(caller, edit tx)
  if needed is some(role) and found.role != role and found.role != :admin { fail error.forbidden() }
  found.refuse_unknown(parameters.of(request))
  found
}

fn Member.refuse_unknown(self, sent: parameters.Parameters) {
  unknown = sent.unknown.first() else return

  // A 403 comes first, even the one that a report's handler would give.
  reader = sent.taken.first_where(it => it.name == "reader")
  if reader is some(it) and Level.from_name(it.value) is some(level) { @require_clearance(level) }
  fail error.with_field(error.bad_request("isn't a parameter of this route"), unknown.name)
}

// Fails unless this member may ask on behalf of the reader.
pub fn Member.require_clearance(self, reader: Level) {
  claim succeeds == (Int(reader) <= Int(@clearance))

  if not may_open(@clearance, reader) {
    fail error.forbidden("That reader is above your clearance.", code: "above_clearance")
  }
}

// ## Tables

pub type Accounts {}

Accounts is tables.OfMember {
  name = "account"
  member_column = "id"
}

pub fn Admin.accounts(self) -> sql.Writable<Accounts, sql.Everyone> {
  Accounts.whole().for_staff(@staff)
}

pub type Captures {}

Captures is tables.Shared {
  name = "capture"
  fixed = ["id", "address", "captured_at"]
}

pub fn levels_open_to(reader: Level) -> List<Level> {
  claim every level: Level { result.has(level) == (Int(level) <= Int(reader)) }

  Level.all.filter(level => may_open(reader, level))
}

fn Member.cleared_captures(self) -> sql.Writable<Captures, sql.Everyone> {
  Captures.rows().where("not is_removed and access = any({levels_open_to(@clearance)})")
}

// The captures within a member's clearance. To them, the others don't exist, and nor do the rows
// that removed captures have left.
pub fn Member.captures(self) -> sql.Rows<Captures> { @cleared_captures().read_only() }

// An operator may upload at any level, and a record has to agree with what's there at any level.
pub fn Operator.captures_to_upload(self) -> sql.Writable<Captures, sql.Everyone> { Captures.rows() }

// A revisit keeps its original's closing, whatever the operator's clearance.
pub fn Operator.captures_to_inherit_from(self) -> sql.Writable<Captures, sql.Everyone> {
  Captures.rows()
}

pub fn Operator.captures_to_correct(self) -> sql.Writable<Captures, sql.Everyone> {
  @member.cleared_captures()
}

pub fn Operator.captures_to_remove(self) -> sql.Writable<Captures, sql.Everyone> {
  @member.cleared_captures()
}

pub fn Curator.captures_to_open_or_close(self) -> sql.Writable<Captures, sql.Everyone> {
  @member.cleared_captures()
}

// Collections belong to the library. Every member reads them, and every curator may change them.
pub type Collections {}
Collections is tables.Shared { name = "collection" }

pub type CollectionPages {}
CollectionPages is tables.Shared { name = "collection_page" }

pub fn Member.collections(self) -> sql.Rows<Collections> { Collections.rows().read_only() }

pub fn Member.collection_pages(self) -> sql.Rows<CollectionPages> {
  CollectionPages.rows().read_only()
}

pub fn Curator.collections(self) -> sql.Writable<Collections, sql.Everyone> { Collections.rows() }

pub fn Curator.collection_pages(self) -> sql.Writable<CollectionPages, sql.Everyone> {
  CollectionPages.rows()
}
