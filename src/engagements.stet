// Partners enter engagements, and hand each to a scheduler.
import error
import format
import json { Json }
import sql { Row }
import time { Date }
import server/db { Page, Tx }
import server/http { Created }
import server/row
import server/verbs { Verbs }
import ./access { Partner, Role, Viewer }
import ./fields { Added, Day, Name, Named, Paging }
import ./ids
import ./promises { WaitingDays }
import ./scopes { ScopeIds }

pub fn add_routes(edit router: http.Router<Text>) {
  router.change("POST /engagements", add_engagement)
  router.change("PATCH /engagements/:id", edit_engagement)
  router.read("GET /engagements", list_engagements)
  router.read("GET /engagements/:id", show_engagement)
  router.read("GET /schedulers", list_schedulers)
}

data NewEngagement is Json {
  client_id: Int,
  title: Name,
  first_day: Day,
  last_day: Day,
  waiting_days: WaitingDays??,  // It has to be sent, so that a promise isn't left out by accident.
  scope: ScopeIds? = none,
  scheduler_id: Int? = none,
}

fn add_engagement(partner: Partner, edit tx: Tx, new: NewEngagement) -> Created<Added> {
  waiting_days = error.check_field("waiting_days", new.waiting_days, "is needed, but may be null")
  _ = fields.span_of(new.first_day, new.last_day)
  ids.check_company(edit tx, partner.companies(), "client_id", new.client_id)
  if new.scheduler_id is some(scheduler) { ids.check_scheduler(edit tx, partner, scheduler) }
  scope = scopes.checked(edit tx, partner, new.client_id, new.scope)
  Created(row.required(tx.execute_one<Added>("""
    insert into {partner.engagements()}
      (client_id, title, first_day, last_day, waiting_days, scheduler_id, market_ids, rival_ids)
    values ({new.client_id}, {new.title}, {new.first_day}, {new.last_day}, {waiting_days}, {new.scheduler_id},
      {scope.market_ids}::bigint[], {scope.rival_ids}::bigint[])
    returning id
    """)))
}

// What can change without touching a promise. The days are only those expected, since each booking
// has its own.
data Plan is Json, Row {
  title: Name,
  first_day: Day,
  last_day: Day,
  scheduler_id: Int?,
  is_open: Bool,
}

data Editable is Row { id: Int, plan: Plan }

fn edit_engagement(partner: Partner, edit tx: Tx, id: Int, patch: http.Patch<Plan>) {
  current = error.found(tx.find<Editable>(partner.engagements(), id))
  plan = patch.applied_to(current.plan)
  _ = fields.span_of(plan.first_day, plan.last_day)
  if plan.scheduler_id is some(scheduler) { ids.check_scheduler(edit tx, partner, scheduler) }
  tx.save(partner.engagements(), current, Editable { id, plan })
}

data Engagement is Row {
  id: Int,
  client_id: Int,
  client_name: Text,
  title: Text,
  first_day: Date,
  last_day: Date,
  waiting_days: Int?,
  scheduler_id: Int?,
  is_open: Bool,
}

Engagement is Json { writes_null = true }

data EngagementRow is Row { engagement: Engagement, scope: ScopeIds }

data EngagementView {
  engagement: format.Flat<Engagement>,
  scope: ScopeIds??,  // Left out for a scheduler, since it may name other clients.
}

EngagementView is Json { writes_null = true }

fn EngagementRow.view(self, role: Role) -> EngagementView {
  scope: ScopeIds? = if @scope.is_empty() { none } else { @scope }
  EngagementView {
    engagement: format.Flat(@engagement),
    scope: if role.knows_every_client() { some(scope) } else { none },
  }
}

fn list_engagements(viewer: Viewer, paging: Paging) -> Page<EngagementView> {
  claim if succeeds and viewer.role == :scheduler {
    every shown in result.items { shown.scope is none }
  }

  page = db.page<EngagementRow>(with_client_names(viewer), "id", paging.page())
  Page { items: page.items.map(found => found.view(viewer.role)), next: page.next }
}

fn show_engagement(viewer: Viewer, id: Int) -> EngagementView {
  claim if succeeds and viewer.role == :scheduler { result.scope is none }

  error.found(db.find<EngagementRow>(with_client_names(viewer), id)).view(viewer.role)
}

fn with_client_names(viewer: Viewer) -> sql.Rows<EngagementRow> {
  """
    select engagement.*, company.name as client_name
    from {viewer.engagements()} join {viewer.clients()} on company.id = engagement.client_id
    """
}

fn list_schedulers(partner: Partner, paging: Paging) -> Page<Named> {
  db.page<Named>(partner.schedulers(), "id", paging.page())
}
