// Partners enter engagements, and hand each to a scheduler.
import error
import json { Json }
import sql { Row }
import time { Date }
import server/db { Page, Tx }
import server/http { Created }
import server/row
import server/verbs { Verbs }
import ./access { Partner, Viewer }
import ./fields { Added, Day, Name, Named, Paging }
import ./promises { WaitingDays }

pub fn add_routes(edit router: http.Router<Text>) {
  router.change("POST /engagements", add_engagement)
  router.change("PATCH /engagements/:id", edit_engagement)
  router.read("GET /engagements", list_engagements)
  router.read("GET /engagements/:id", show_engagement)
  router.read("GET /schedulers", list_schedulers)
}

data NewEngagement is Json {
  client_id: Int,
  title: Name,
  first_day: Day,
  last_day: Day,
  waiting_days: WaitingDays??,  // It has to be sent, so that a promise isn't left out by accident.
  scheduler_id: Int? = none,
}

fn add_engagement(partner: Partner, edit tx: Tx, new: NewEngagement) -> Created<Added> {
  waiting_days = error.check_field("waiting_days", new.waiting_days, "is needed, but may be null")
  _ = fields.span_of(new.first_day, new.last_day)
  _ = error.check_field(
    "client_id",
    tx.find<Named>(partner.companies(), new.client_id),
    "isn't a company",
  )
  check_scheduler(edit tx, partner, new.scheduler_id)
  Created(row.required(tx.execute_one<Added>("""
    insert into {partner.engagements()} (client_id, title, first_day, last_day, waiting_days, scheduler_id)
    values ({new.client_id}, {new.title}, {new.first_day}, {new.last_day}, {waiting_days}, {new.scheduler_id})
    returning id
    """)))
}

fn check_scheduler(edit tx: Tx, partner: Partner, scheduler_id: Int?) {
  id = scheduler_id else return
  _ = error.check_field(
    "scheduler_id",
    tx.find<Named>(partner.schedulers(), id),
    "isn't a scheduler",
  )
}

// What can change without touching a promise. The days are only those expected, since each booking
// has its own.
data Plan is Json, Row {
  title: Name,
  first_day: Day,
  last_day: Day,
  scheduler_id: Int?,
  is_open: Bool,
}

data Editable is Row { id: Int, plan: Plan }

fn edit_engagement(partner: Partner, edit tx: Tx, id: Int, patch: http.Patch<Plan>) {
  current = error.found(tx.find<Editable>(partner.engagements(), id))
  plan = patch.applied_to(current.plan)
  _ = fields.span_of(plan.first_day, plan.last_day)
  check_scheduler(edit tx, partner, plan.scheduler_id)
  tx.save(partner.engagements(), current, Editable { id, plan })
}

data Engagement is Row {
  id: Int,
  client_id: Int,
  client_name: Text,
  title: Text,
  first_day: Date,
  last_day: Date,
  waiting_days: Int?,
  scheduler_id: Int?,
  is_open: Bool,
}

Engagement is Json { writes_null = true }

fn list_engagements(viewer: Viewer, paging: Paging) -> Page<Engagement> {
  db.page<Engagement>(with_client_names(viewer), "id", paging.page())
}

fn show_engagement(viewer: Viewer, id: Int) -> Engagement {
  error.found(db.find<Engagement>(with_client_names(viewer), id))
}

fn with_client_names(viewer: Viewer) -> sql.Rows<Engagement> {
  """
    select engagement.*, company.name as client_name
    from {viewer.engagements()} join {viewer.clients()} on company.id = engagement.client_id
    """
}

fn list_schedulers(partner: Partner, paging: Paging) -> Page<Named> {
  db.page<Named>(partner.schedulers(), "id", paging.page())
}
