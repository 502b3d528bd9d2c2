// Who is calling, and which rows they may reach. A statement takes each table from one of these
// functions, and the library adds the owner's condition, so a handler can't forget it.

import json { Json }
import keys
import sql { Row }
import time { Date }
import server/auth
import server/http { MaybeStaff, SignedIn, Staff }
import server/tables
import server/verbs
import ./closures { GroupClosure }
import ./holidays { TermHoliday }
import ./kept { Kept }
import ./sessions { Party }
import ./terms { PaidMonth, Term }

// ## Callers

// In order of rank, since the library knows a role by its number. The head and the administrators
// are staff, who see everything. Of those, only administrators change anything.
pub type Role = teacher | head | administrator
pub Role is Json
pub Role is Row

pub check Administrator { pub staff: Staff<Text> }

pub Administrator is verbs.Caller<Text> {
  checks = ["administrator"]
  role = Int(Role.administrator)

  fn admit(take by: Staff<Text>, _given: (), edit _tx: verbs.NoDatabase) -> Administrator {
    Administrator { staff: by }
  }
}

// The first migration adds this account, which is an administrator's.
pub const admin_id = 1

data TokenOwner is Row { id: Int, role: Role }

// The first administrator's token is a setting. Every other is stored, as its hash.
pub fn sign_in(request: http.SignInRequest, admin_token: keys.Key) -> auth.SignIn<Text> {
  proof = auth.verify_key("ADMIN_TOKEN", request.bearer(), admin_token) catch e {
    return auth.key_unavailable(e)
  }

  if proof is not none {
    return auth.by_proof_lookup(proof, _ => :found("{admin_id}", Int(Role.administrator)))
  }

  auth.by_hash(request.bearer(), hash => {
    owner = Accounts.whole().find_by_token<TokenOwner>("token_hash", hash) else return :unknown
    :found("{owner.id}", Int(owner.role))
  })
}

// ## Accounts

pub type Accounts {}

Accounts is tables.OfMember {
  name = "account"
  member_column = "id"
}

pub fn accounts(staff: Staff<Text>) -> sql.Rows<Accounts> {
  Accounts.whole().for_staff(staff).read_only()
}

pub fn Administrator.accounts(self) -> sql.Writable<Accounts, sql.Everyone> {
  Accounts.whole().for_staff(@staff)
}

// ## Terms
// Anyone who's signed in may read these.

pub type Terms {}

Terms is tables.Unowned {
  name = "term"
  Public = Term
}

pub fn terms() -> sql.Rows<Term> { Terms.readable() }

pub fn Administrator.terms(self) -> sql.Writable<Terms, sql.Everyone> {
  Terms.whole().for_staff(@staff)
}

pub type Closures {}

Closures is tables.Unowned {
  name = "closure"
  Public = GroupClosure
}

pub fn closures() -> sql.Rows<GroupClosure> { Closures.readable() }

pub fn Administrator.closures(self) -> sql.Writable<Closures, sql.Everyone> {
  Closures.whole().for_staff(@staff)
}

pub type Holidays {}

Holidays is tables.Unowned {
  name = "holiday"
  Public = TermHoliday
}

pub fn holidays() -> sql.Rows<TermHoliday> { Holidays.readable() }

pub fn Administrator.holidays(self) -> sql.Writable<Holidays, sql.Everyone> {
  Holidays.whole().for_staff(@staff)
}

// Which months are paid is public, and what they came to isn't.
pub type Payrolls {}

Payrolls is tables.Unowned {
  name = "payroll"
  Public = PaidMonth
}

pub fn paid_months() -> sql.Rows<PaidMonth> { Payrolls.readable() }

pub fn Administrator.payrolls(self) -> sql.Writable<Payrolls, sql.Everyone> {
  Payrolls.whole().for_staff(@staff)
}

// ## Contracts
// A contract and all that's under it belong to its teacher.

pub type Contracts {}

Contracts is tables.OfMember {
  name = "contract"
  member_column = "teacher_id"
}

pub type Lines {}

Lines is tables.OfParent {
  Parent = Contracts
  name = "line"
  parent_column = "contract_id"
}

pub type Sessions {}

Sessions is tables.OfParent {
  Parent = Lines
  name = "session"
  parent_column = "line_id"
  may_cross = ["covered_by"]
  outlives = ["covered_by"]
}

pub type Reports {}

Reports is tables.OfMember {
  name = "report"
  member_column = "teacher_id"
}

pub type Endings {}

Endings is tables.OfParent {
  Parent = Contracts
  name = "ending"
  parent_column = "contract_id"
}

pub type Installments {}

Installments is tables.OfParent {
  Parent = Contracts
  name = "installment"
  parent_column = "contract_id"
}

pub type Settlements {}

Settlements is tables.OfParent {
  Parent = Contracts
  name = "settlement"
  parent_column = "contract_id"
}

// The rows that one caller may read.
pub data Records {
  contracts: sql.Rows<Contracts>,
  lines: sql.Rows<Lines>,
  sessions: sql.Rows<Sessions>,
  reports: sql.Rows<Reports>,
  endings: sql.Rows<Endings>,
  installments: sql.Rows<Installments>,
  settlements: sql.Rows<Settlements>,
}

pub fn own_records(teacher: SignedIn<Text>) -> Records {
  contracts = Contracts.writable(teacher.owner()).as_parents()
  Records {
    contracts: Contracts.readable(teacher.owner()),
    lines: Lines.under(contracts).readable(),
    sessions: Sessions.under(Lines.under(contracts).as_parents()).readable(),
    reports: Reports.readable(teacher.owner()),
    endings: Endings.under(contracts).readable(),
    installments: Installments.under(contracts).readable(),
    settlements: Settlements.under(contracts).readable(),
  }
}

pub fn all_records(staff: Staff<Text>) -> Records {
  contracts = Contracts.whole()
  Records {
    contracts: contracts.for_staff(staff).read_only(),
    lines: Lines.whole(contracts).for_staff(staff).read_only(),
    sessions: Sessions.whole(Lines.whole(contracts)).for_staff(staff).read_only(),
    reports: Reports.whole().for_staff(staff).read_only(),
    endings: Endings.whole(contracts).for_staff(staff).read_only(),
    installments: Installments.whole(contracts).for_staff(staff).read_only(),
    settlements: Settlements.whole(contracts).for_staff(staff).read_only(),
  }
}

pub fn visible_to(user: MaybeStaff<Text>) -> Records {
  if user.staff is some(staff) { all_records(staff) } else { own_records(user.caller) }
}

pub fn Administrator.records(self) -> Records { all_records(@staff) }

pub fn Administrator.contracts(self) -> sql.Writable<Contracts, sql.Everyone> {
  Contracts.whole().for_staff(@staff)
}

pub fn Administrator.lines(self) -> sql.Writable<Lines, sql.Everyone> {
  Lines.whole(Contracts.whole()).for_staff(@staff)
}

pub fn Administrator.sessions(self) -> sql.Writable<Sessions, sql.Everyone> {
  // A covered session points to a colleague's. Only administrators write that.
  tables.any_owner_references<Sessions>()
  Sessions.whole(Lines.whole(Contracts.whole())).for_staff(@staff)
}

pub fn Administrator.endings(self) -> sql.Writable<Endings, sql.Everyone> {
  Endings.whole(Contracts.whole()).for_staff(@staff)
}

pub fn Administrator.installments(self) -> sql.Writable<Installments, sql.Everyone> {
  Installments.whole(Contracts.whole()).for_staff(@staff)
}

pub fn Administrator.settlements(self) -> sql.Writable<Settlements, sql.Everyone> {
  Settlements.whole(Contracts.whole()).for_staff(@staff)
}

pub fn own_reports(teacher: SignedIn<Text>) -> sql.Writable<Reports> {
  Reports.writable(teacher.owner())
}

// Everyone's reports, or none if the caller isn't an administrator.
pub fn reports_for_administrator(user: MaybeStaff<Text>) -> sql.Writable<Reports, sql.Everyone>? {
  staff = try user.staff
  if staff.role < Int(Role.administrator) { return none }
  Reports.whole().for_staff(staff)
}

// ## Covered orders
// A teacher's hours owed depend on whether a colleague is still to teach their ordered makeup.
// These are the only columns of a colleague's that are read for that, and none is a rate or an
// amount.

pub data AnySession is Row { id: Int, line_id: Int, covered_by: Int?, canceled_by: Party? }
pub data AnyLine is Row { id: Int, contract_id: Int }
pub data AnyEnding is Row { contract_id: Int, last_day: Date }
pub data AnyKept is Row { contract_id: Int, kept: Kept }

pub data SubstitutesRecords {
  sessions: sql.Rows<AnySession>,
  lines: sql.Rows<AnyLine>,
  endings: sql.Rows<AnyEnding>,
  settlements: sql.Rows<AnyKept>,
}

// These are anyone's rows, so package.stet lets only covered_orders.stet call this.
pub fn substitutes_records() -> SubstitutesRecords {
  contracts = Contracts.whole()
  SubstitutesRecords {
    sessions: Sessions.whole(Lines.whole(contracts)).any_owner_read<AnySession>("true"),
    lines: Lines.whole(contracts).any_owner_read<AnyLine>("true"),
    endings: Endings.whole(contracts).any_owner_read<AnyEnding>("true"),
    settlements: Settlements.whole(contracts).any_owner_read<AnyKept>("is_alone"),
  }
}
