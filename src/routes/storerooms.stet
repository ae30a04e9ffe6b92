// What's left in a storeroom, and the least work that would let more of it go.
import json { Json }
import time { Date }
import server/http { Request, SignedIn }
import server/verbs { Verbs }
import ../access
import ../advice { Move }
import ../dossier { Dossier, Status }
import ../file { max_files_in_box }
import ../labels { Code }
import ../person { Role }
import ../state { database }
import ./paging { Page, PageSize, Wanted }

pub fn add_routes(edit router: http.Router<Text>) {
  router.read("GET /storerooms/:storeroom/boxes", list_boxes)
  router.read("GET /storerooms/:storeroom/suggestions", suggest)
}

pub data BoxSummary {
  code: Text,
  status: Status,
  file_count: Int,
  files_to_keep: Int,
  missing_approvals: List<Role>,
}

pub BoxSummary is Json

pub fn BoxSummary.new(code: Str, dossier: Dossier, today: Date) -> BoxSummary {
  BoxSummary {
    code,
    status: dossier.status(today),
    file_count: dossier.contents.size,
    files_to_keep: dossier.contents.count(item => not item.may_go(today)),
    missing_approvals: dossier.missing_approvals(),
  }
}

fn list_boxes(
  caller: SignedIn<Text>,
  request: Request,
  storeroom: Code,
  wanted: Wanted,
) -> Page<BoxSummary> {
  today = time.date(Clock.now())
  database.read(request, state => {
    access.permit(state, caller.id, :see_records)
    boxes = state.boxes.all_with_key(it => it.storeroom, storeroom)
    page = boxes.page(wanted.from, wanted.limit, (code, _) => {
      BoxSummary(code, state.dossier(code), today)
    })

    paging.reply(page)
  })
}

type MoveCount = Int where 1 <= it <= max_files_in_box

// `max_moves` is how many files are worth taking out of one box.
data Effort is http.Query { max_moves: MoveCount = 3, from: Text = "", limit: PageSize = 50 }
data Suggestion is Json { box: Text, files_freed: Int, moves: List<Move> }

fn suggest(
  caller: SignedIn<Text>,
  request: Request,
  storeroom: Code,
  effort: Effort,
) -> Page<Suggestion> {
  today = time.date(Clock.now())
  database.read(request, state => {
    access.permit(state, caller.id, :see_records)
    boxes = state.boxes.all_with_key(it => it.storeroom, storeroom)
    page = boxes.page<Suggestion>(effort.from, effort.limit, (box, _) => {
      contents = state.contents(box)
      moves = advice.moves_to_free(contents, today, effort.max_moves)
      if moves.is_empty() { return none }
      Suggestion { box, files_freed: contents.size - moves.size, moves }
    })

    paging.reply(page)
  })
}
