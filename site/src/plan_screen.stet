// What to carry, copy and listen to, in the order that it's best done.
import icons { Icon }
import ../../src/interviews
import ../../src/plan { CardWork, CopyJob, ListenJob, PlannedCarry, Station, Subject, Unfixable }
import ../../src/remedies { Obstacle }
import ./copy_row { CopyRow }
import ./layout { Shell }
import ./parts { describe_work, whereabouts }
import ./plan_dialogs { OpenDialog, PlanDialog }

view PlanScreen() at "/plan" in Shell {
  live whole = await Server.plan.whole()
  live has_carries = not @whole.carries.is_empty()
  var open: OpenDialog? = none

  <title>"Plan"</title>
  <hgroup>
    <h1>"Plan"</h1>
    <p>
      "Nothing here counts until it's recorded. To steer it, "
      <a href="/drives">"mark a drive or a place"</a>
      "."
    </p>
  </hgroup>
  if not @has_carries and @whole.listens.is_empty() and @whole.unfixable.is_empty() {
    <div class="banner is-safe">
      <Icon name={icons.shield_check}/><p><strong>"There's nothing to do"</strong></p>
    </div>
  }
  if not @whole.cards.is_empty() {
    <Cards listed={@whole.cards} has_carries={@has_carries}/>
  }
  if @has_carries {
    <Carries listed={@whole.carries} on.open={@open = value}/>
  }
  if not @whole.copies.is_empty() { <Copies jobs={@whole.copies} on.open={@open = value}/> }
  if not @whole.listens.is_empty() { <Listens jobs={@whole.listens}/> }
  if not @whole.unfixable.is_empty() { <CannotFix listed={@whole.unfixable}/> }
  <PlanDialog open={edit @open}/>
}

view Cards(listed: [CardWork], has_carries: Bool) {
  <section id="plan-cards">
    <hgroup>
      <h2>"Cards"</h2>
      <p>
        "Don't wipe these yet. The quickest to free comes first"
        if has_carries { ", supposing that the carries below are done." } else { "." }
      </p>
    </hgroup>
    <Paged count={listed.size}>
      view rows(limit) {
        <ul class="list">
          for row in listed.first_items(limit) key row.card.id {
            <li>
              <Icon name={icons.card_sim}/>
              <div>
                <span class="what"><StationLink station={row.card}/></span>
                <small>{describe_card(row)}</small>
              </div>
            </li>
          }
        </ul>
      }
    </Paged>
  </section>
}

fn describe_card(row: CardWork) -> Text {
  has_work = row.work.listens > 0
  if row.can_be_freed {
    return if has_work { describe_work(row.work) } else { "Nothing left after the carries" }
  }

  if has_work {
    "{describe_work(row.work)}, but the plan can't free it"
  } else {
    "The plan can't free it"
  }
}

view Carries(listed: [PlannedCarry], on.open: OpenDialog) {
  <section id="plan-carries">
    <hgroup>
      <h2>"Carry"</h2>
      <p>"Do these in order. The rest of the plan supposes that they're all done."</p>
    </hgroup>
    <ol class="list">
      for i, carry in listed key carry.drive.id {
        <li>
          <Icon name={icons.luggage}/>
          <div>
            <span class="what">
              <a href="/drives/{carry.drive.id}">{carry.drive.details.label}</a>
              " from {whereabouts(carry.drive)} to {carry.to.name}"
            </span>
            <small>"Saves {describe_work(carry.saved)}"</small>
          </div>
          // A later carry may only be harmless once this one is done.
          if i == 0 {
            <button
              class="small"
              aria-label="Move {carry.drive.details.label} to {carry.to.name}"
              on.click={on.open(:moving(carry))}
            >
              <Icon name={icons.map_pin}/>
              "Move"
            </button>
          }
        </li>
      }
    </ol>
  </section>
}

view Copies(jobs: [CopyJob], on.open: OpenDialog) {
  <section id="plan-copies">
    <h2>"Copy"</h2>
    <Paged count={jobs.size}>
      view rows(limit) {
        for job in jobs.first_items(limit) key "{job.source.id} {job.drive.id}" {
          <CopyTile job={job} on.open={on.open(value)}/>
        }
      }
    </Paged>
  </section>
}

view CopyTile(job: CopyJob, on.open: OpenDialog) {
  fn open_dialog() {
    drive_id = job.drive.id
    listed = await Server.interviews.several(job.interviews.map(it => it.id))
    await on.open(:copying(listed, drive_id))
  }

  <article class="card stack">
    <header class="row">
      <hgroup>
        <h3><StationLink station={job.source}/>" to "<StationLink station={job.drive}/></h3>
        <p>{job.interviews.size.with_noun("copy", "copies")}</p>
      </hgroup>
      <button
        class="small"
        aria-label="Record copying from {job.source.label} to {job.drive.label}"
        on.click={await open_dialog()}
      >
        <Icon name={icons.copy_plus}/>
        "Record copying"
      </button>
    </header>
    <Paged count={job.interviews.size}>
      view rows(limit) {
        <ul class="list">
          for interview in job.interviews.first_items(limit) key interview.id {
            <li><div class="what"><SubjectLink subject={interview}/></div></li>
          }
        </ul>
      }
    </Paged>
  </article>
}

view Listens(jobs: [ListenJob]) {
  <section id="plan-listens">
    <hgroup><h2>"Listen"</h2><p>"Play each copy from its drive, right to the end."</p></hgroup>
    for job in jobs key job.drive.id { <ListenTile job={job}/> }
  </section>
}

view ListenTile(job: ListenJob) {
  <article class="card stack">
    <hgroup>
      <h3><StationLink station={job.drive}/></h3>
      <p>{job.listens.size.with_noun("listen", "listens")}</p>
    </hgroup>
    <Paged count={job.listens.size}>
      view rows(limit) {
        <ul class="list">
          for listen in job.listens.first_items(limit) key listen.interview.id {
            if listen.held is some(held) {
              <CopyRow held={held} title={listen.interview.title}>
                <SubjectLink subject={listen.interview}/>
              </CopyRow>
            } else {
              <li>
                <div class="what"><SubjectLink subject={listen.interview}/></div>
                <span class="status">"Not copied yet"</span>
              </li>
            }
          }
        </ul>
      }
    </Paged>
  </article>
}

table explain(obstacle: Obstacle, is_written_off: Bool) -> Str {
  _             | true  => "Written off"
  :no_copy_left | false => "No copy left"
  :no_room      | false => "No drive with room in a second place"
}

view CannotFix(listed: [Unfixable]) {
  <section id="plan-unfixable">
    <h2>"What the plan can't fix"</h2>
    <Paged count={listed.size}>
      view rows(limit) {
        <ul class="list">
          for row in listed.first_items(limit) key row.interview.id {
            <li>
              <div>
                <span class="what"><SubjectLink subject={row.interview}/></span>
                <small>{explain(row.obstacle, row.interview.is_written_off)}</small>
              </div>
            </li>
          }
        </ul>
      }
    </Paged>
  </section>
}

view StationLink(station: Station) {
  <a href="/{station.kind.name}s/{station.id}">{station.label}</a>
  " ({station.place})"
}

view SubjectLink(subject: Subject) {
  <a href="/interviews/{subject.id}">{subject.title}</a>
  if subject.is_card_gone and not subject.is_written_off {
    " " <span class="badge danger">"Card gone"</span>
  }
}

// Losing an archive drive can put years of interviews into one job.
const rows_at_a_time = 20

// `rows` is told how many to draw.
view Paged(count: Int, rows: view(Int)) {
  var limit = rows_at_a_time

  rows(@limit)
  if count > @limit {
    <div class="row">
      <button class="small" on.click={@limit += rows_at_a_time}>
        "Show more ({count - @limit} left)"
      </button>
    </div>
  }
}
