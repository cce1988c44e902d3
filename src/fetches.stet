// The routes that give a recipient its blurred sightings and its warnings.
import json { Json }
import server/http { Request, Response }
import server/saved_state
import server/store
import server/verbs { Verbs }
import ./access { Recipient }
import ./boxes { Narrowing }
import ./disclosures { disclose, Blurred, BlurredPage }
import ./inquiries { Inquiry }
import ./pacing
import ./page_search { continues_if_full, find_page, Listed }
import ./paging { Wanted }
import ./progress { Mark }
import ./state { database, Kind, State }
import ./survey { Terrain }
import ./waiting

pub fn add_routes(edit router: http.Router<Text>) {
  router.write("POST /grants/:number/fetch", fetch)
  router.write("POST /grants/:number/warnings", warnings)
}

fn fetch(
  recipient: Recipient,
  request: Request,
  number: Int,
  wanted: Wanted,
  narrowing: Narrowing,
) -> Response {
  claim before send(by, _, inquiry) {
    by.organization == recipient.organization
      and inquiry.grant == (recipient.organization, number)
      and inquiry.kind is :fetch
      and inquiry.box == narrowing.box
  }

  claim if succeeds {
    any send returned reply { identical(reply, result) }
  }

  grant = (recipient.organization, number)
  send(recipient, request, Inquiry { grant, kind: :fetch, wanted, box: narrowing.box })
}

fn warnings(
  recipient: Recipient,
  request: Request,
  number: Int,
  wanted: Wanted,
  narrowing: Narrowing,
) -> Response {
  claim before send(by, _, inquiry) {
    by.organization == recipient.organization
      and inquiry.grant == (recipient.organization, number)
      and inquiry.kind is :warning
      and inquiry.box == narrowing.box
  }

  claim if succeeds {
    any send returned reply { identical(reply, result) }
  }

  grant = (recipient.organization, number)
  send(recipient, request, Inquiry { grant, kind: :warning, wanted, box: narrowing.box })
}

fn send(recipient: Recipient, request: Request, inquiry: Inquiry) -> Response {
  // It finds the page that was asked for, records that page, and replies with what it recorded.
  claim before find_page(_, _, asked, _, at) { asked == inquiry and Clock.now returned at }
  claim before disclose(_, _, asked, page, _) {
    asked == inquiry and any find_page returned found { found == some(page) }
  }

  // A box can be moved until a reply changes, so its `next` may only repeat what's being sent.
  claim before reply_with(sent, _) {
    inquiry.box is none
      or if sent.sightings.size == inquiry.wanted.limit {
        Blurred { id, date, .. } = sent.sightings[inquiry.wanted.limit - 1]
        sent.next == Mark { day: date.day_number(), id }.cursor()
      } else {
        sent.next is none
      }
  }

  claim if succeeds {
    result.status != gone
      and any saved_state.Database<State>.write returned reply { identical(reply, result) }
  }

  (terrain, now) = (Terrain.current(), Clock.now())
  loop {
    // This may be slow, so it stays out of the write. A grant that's made in between can't change
    // its answers.
    page = pacing.in_steps(() => waiting.find_when_judged(request, terrain, inquiry, now))
    prove if inquiry.box is not none { continues_if_full(page, inquiry.wanted.limit) }
    if try_to_send(recipient, request, inquiry, page) is some(reply) { return reply }
  }
}

// The store only lets a request write again if it has refused the first write, so this is the
// status of that refusal. No caller is sent it.
const gone = 410

// Records a page and returns its reply, or none if the page has to be found again.
fn try_to_send(
  recipient: Recipient,
  request: Request,
  inquiry: Inquiry,
  page: store.Page<Listed>,
) -> Response? {
  terrain = Terrain.current()
  written = database.write(request, recipient.caller, (state, tx) => {
    claim before disclose(_, _, _, _, at) { at == old tx.now }
    claim before reply_with(sent, kind) { kind == inquiry.kind and last disclose returned sent }
    claim if succeeds and result.status != gone {
      last reply_with returned reply and identical(reply, result)
    }

    if must_be_found_again(state, inquiry, page) {
      tx.rollback()
      return http.empty(gone)
    }

    reply_with(disclose(edit state, terrain, inquiry, page, tx.now), inquiry.kind)
  })

  if written.status == gone { none } else { written }
}

// A withdrawal leaves a gap in a page. With a box, that would tell where the sighting was.
fn must_be_found_again(state: State, inquiry: Inquiry, page: store.Page<Listed>) -> Bool {
  inquiry.box is not none and not page.items.all(item => state.sightings.has(item.id))
}

data WarningPage { warnings: List<Blurred>, next: Text? }
WarningPage is Json { writes_null = true }

fn reply_with(page: BlurredPage, kind: Kind) -> Response {
  claim before http.json_of<BlurredPage>(_, sent) { sent == page }
  claim before http.json_of<WarningPage>(_, sent) {
    sent.warnings == page.sightings and sent.next == page.next
  }

  claim match kind {
    :fetch => last http.json_of<BlurredPage> returned reply and identical(reply, result)
    :warning => last http.json_of<WarningPage> returned reply and identical(reply, result)
  }

  match kind {
    :fetch => http.json_of(200, page)
    :warning => http.json_of(200, WarningPage { warnings: page.sightings, next: page.next })
  }
}
