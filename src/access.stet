// Who is calling, and which rows they may reach. A handler's first parameter is one of the callers
// here, and its statements take each table from a function that asks for such a caller.

import error
import json { Json }
import keys
import sql { Row }
import server/auth
import server/http { SignedIn }
import server/tables
import server/verbs { NoDatabase }

// ## Callers

// The library knows a role by its position here. No role includes another.
pub type Role = scheduler | partner | compliance | admin
pub Role is Json
pub Role is Row

pub fn Role.knows_every_client(self) -> Bool { self is :partner | :compliance }

// Accounts are numbered from 1, so this is nobody else's id.
const admin_id: Str = "0"

data TokenOwner is Row { id: Int, role: Role }

// The first admin's token is a setting. Every other is stored, as its hash.
pub fn sign_in(request: http.SignInRequest, admin_token: keys.Key) -> auth.SignIn<Text> {
  proof = auth.verify_key("ADMIN_TOKEN", request.bearer(), admin_token) catch e {
    return auth.key_unavailable(e)
  }

  if proof is not none {
    return auth.by_proof_lookup(proof, _ => :found(copy admin_id, Int(Role.admin)))
  }

  auth.by_hash(request.bearer(), hash => {
    owner = Accounts.whole().find_by_token<TokenOwner>("token_hash", hash) else return :unknown
    :found("{owner.id}", Int(owner.role))
  })
}

fn role_among(caller: SignedIn<Text>, allowed: [Role]) -> Role {
  allowed.first_where(role => Int(role) == caller.role) else fail error.forbidden()
}

// Manages accounts.
pub check Admin {}

pub Admin is verbs.Caller<Text> {
  checks = ["admin"]

  fn admit(take by: SignedIn<Text>, _given: (), edit _tx: NoDatabase) -> Admin {
    claim succeeds == (by.role == Int(Role.admin))

    _ = role_among(by, [:admin])
    Admin {}
  }
}

// Keeps the records of companies, their owners and their markets.
pub check Compliance {}

pub Compliance is verbs.Caller<Text> {
  checks = ["compliance"]

  fn admit(take by: SignedIn<Text>, _given: (), edit _tx: NoDatabase) -> Compliance {
    claim succeeds == (by.role == Int(Role.compliance))

    _ = role_among(by, [:compliance])
    Compliance {}
  }
}

// May know who every client is.
pub check Insider {}

pub Insider is verbs.Caller<Text> {
  checks = ["partner or compliance"]

  fn admit(take by: SignedIn<Text>, _given: (), edit _tx: NoDatabase) -> Insider {
    claim succeeds == (by.role == Int(Role.partner) or by.role == Int(Role.compliance))

    _ = role_among(by, [:partner, :compliance])
    Insider {}
  }
}

// Enters people, engagements, promises, waivers and actual work.
pub check Partner {}

pub Partner is verbs.Caller<Text> {
  checks = ["partner"]

  fn admit(take by: SignedIn<Text>, _given: (), edit _tx: NoDatabase) -> Partner {
    claim succeeds == (by.role == Int(Role.partner))

    _ = role_among(by, [:partner])
    Partner {}
  }
}

// May look at engagements and check teams. Which engagements depends on the role.
pub check Viewer { account_id: Int, pub readonly role: Role }

fn viewer_among(caller: SignedIn<Text>, allowed: [Role]) -> Viewer {
  Viewer {
    account_id: caller.id.to_int() else panic("sign_in only gives numbers as ids"),
    role: role_among(caller, allowed),
  }
}

pub Viewer is verbs.Caller<Text> {
  checks = ["scheduler, partner or compliance"]

  fn admit(take by: SignedIn<Text>, _given: (), edit _tx: NoDatabase) -> Viewer {
    claim succeeds
      == (by.role == Int(Role.scheduler)
        or by.role == Int(Role.partner)
        or by.role == Int(Role.compliance))
    claim if succeeds { Int(result.role) == by.role }

    viewer_among(by, [:scheduler, :partner, :compliance])
  }
}

// May book teams, and move or cancel bookings, on the engagements that they can see.
pub check Booker { pub readonly viewer: Viewer }

pub Booker is verbs.Caller<Text> {
  checks = ["scheduler or partner"]

  fn admit(take by: SignedIn<Text>, _given: (), edit _tx: NoDatabase) -> Booker {
    claim succeeds == (by.role == Int(Role.scheduler) or by.role == Int(Role.partner))
    claim if succeeds { Int(result.viewer.role) == by.role }

    Booker { viewer: viewer_among(by, [:scheduler, :partner]) }
  }
}

// ## Tables

pub type Accounts {}

Accounts is tables.Shared {
  name = "account"
  fixed = ["role"]
}

pub fn Admin.accounts(self) -> sql.Writable<Accounts, sql.Everyone> { Accounts.rows() }

pub fn Partner.schedulers(self) -> sql.Rows<Accounts> {
  Accounts.rows().where("role = 'scheduler'").read_only()
}

pub type Companies {}
Companies is tables.Shared { name = "company" }

pub fn Compliance.companies(self) -> sql.Writable<Companies, sql.Everyone> { Companies.rows() }
pub fn Insider.companies(self) -> sql.Rows<Companies> { Companies.rows().read_only() }

pub fn Partner.companies(self) -> sql.Rows<Companies> { Companies.rows().read_only() }

pub fn Viewer.clients(self) -> sql.Rows<Companies> {
  Companies.rows().where("id in (select client_id from {@engagements()})").read_only()
}

pub type Markets {}
Markets is tables.Shared { name = "market" }

pub fn Compliance.markets(self) -> sql.Writable<Markets, sql.Everyone> { Markets.rows() }
pub fn Partner.markets(self) -> sql.Rows<Markets> { Markets.rows().read_only() }
pub fn Insider.markets(self) -> sql.Rows<Markets> { Markets.rows().read_only() }

pub type Ownerships {}
Ownerships is tables.Shared { name = "ownership" }

pub fn Compliance.ownerships(self) -> sql.Writable<Ownerships, sql.Everyone> { Ownerships.rows() }
pub fn Insider.ownerships(self) -> sql.Rows<Ownerships> { Ownerships.rows().read_only() }

// The markets that companies are in.
pub type Presences {}
Presences is tables.Shared { name = "presence" }

pub fn Compliance.presences(self) -> sql.Writable<Presences, sql.Everyone> { Presences.rows() }
pub fn Insider.presences(self) -> sql.Rows<Presences> { Presences.rows().read_only() }

pub type People {}
People is tables.Shared { name = "person" }

pub fn Partner.people(self) -> sql.Writable<People, sql.Everyone> { People.rows() }
pub fn Insider.people(self) -> sql.Rows<People> { People.rows().read_only() }
pub fn Viewer.people(self) -> sql.Rows<People> { People.rows().read_only() }

pub type Engagements {}

Engagements is tables.Shared {
  name = "engagement"
  fixed = ["client_id"]
}

pub fn Partner.engagements(self) -> sql.Writable<Engagements, sql.Everyone> { Engagements.rows() }
pub fn Insider.engagements(self) -> sql.Rows<Engagements> { Engagements.rows().read_only() }

// A scheduler who could read every engagement could tell from its days whose promise was in the
// way.
pub fn Viewer.engagements(self) -> sql.Rows<Engagements> {
  if @role.knows_every_client() { return Engagements.rows().read_only() }
  Engagements.rows().where("scheduler_id = {@account_id}").read_only()
}

pub type Bookings {}

Bookings is tables.Shared {
  name = "booking"
  fixed = ["engagement_id", "person_id"]
}

pub fn Partner.bookings(self) -> sql.Writable<Bookings, sql.Everyone> { Bookings.rows() }

pub fn Viewer.bookings(self) -> sql.Rows<Bookings> {
  Bookings.rows().where("engagement_id in (select id from {@engagements()})").read_only()
}

pub fn Booker.bookings(self) -> sql.Writable<Bookings, sql.Everyone> {
  Bookings.rows().restrict_to("engagement_id in (select id from {@viewer.engagements()})")
}

pub type Waivers {}

Waivers is tables.Shared {
  name = "waiver"
  fixed = ["engagement_id", "person_id", "company_id", "first_day", "last_day", "agreed_by"]
}

pub fn Partner.waivers(self) -> sql.Writable<Waivers, sql.Everyone> { Waivers.rows() }
pub fn Insider.waivers(self) -> sql.Rows<Waivers> { Waivers.rows().read_only() }

// ## Rows for the rules
// These ask for no caller, so package.stet lets only facts.stet and its parts use them.

pub fn ownerships_for_rules() -> sql.Rows<Ownerships> { Ownerships.rows().read_only() }
pub fn presences_for_rules() -> sql.Rows<Presences> { Presences.rows().read_only() }
pub fn engagements_for_rules() -> sql.Rows<Engagements> { Engagements.rows().read_only() }
pub fn bookings_for_rules() -> sql.Rows<Bookings> { Bookings.rows().read_only() }
pub fn waivers_for_rules() -> sql.Rows<Waivers> { Waivers.rows().read_only() }
