// The requests of a competition, for the scripts in test/. One that's refused fails the script.
import json
import tasks
import web
import ./server { call, get }
import /src/brief { Brief }
import /src/plan { Plan }

const brief_file: [u8] = embed "../../example/brief.json"
const plan_file: [u8] = embed "../../example/plan.json"

pub fn example_brief() -> Brief { json.decode_strict<Brief>(brief_file) }

pub fn example_plan() -> Plan { json.decode_strict<Plan>(plan_file) }

// The organizer may close a vote as soon as a majority has voted.
pub fn announcement_of(brief: Brief, closes_at: Moment, jurors: List<Text> = ["town"]) -> Text {
  json.object()
    .put("title", "School")
    .put("closes_at", "{closes_at}")
    .put("jurors", jurors)
    .put("brief", brief)
    .put("round_seconds", 0)
    .finish()
}

pub fn entry_of(author: Str, plan: Plan) -> Text {
  json.object().put("author", author).put("plan", plan).finish()
}

// Returns the competition's id.
pub fn announce(organizer: web.Client, announcement: Str) -> Text {
  call(organizer, "POST", "/competitions", announcement).at("id").text()
}

// Returns the entry's code.
pub fn enter(architect: web.Client, id: Str, entry: Str) -> Int {
  call(architect, "PUT", "/competitions/{id}/entry", entry).at("code").int()
}

pub fn stage_of(client: web.Client, id: Str) -> Text {
  get(client, "/competitions/{id}").at("stage").text()
}

pub fn wait_for_stage(client: web.Client, id: Str, stage: Str, deadline: Moment) {
  while stage_of(client, id) != stage {
    if Clock.now() > deadline { panic("the entries weren't measured") }
    _ = tasks.sleep(200ms)
  }
}

pub fn admit(juror: web.Client, id: Str, codes: [Int]) {
  ballot = json.object().put("admit", copy codes).finish()
  _ = call(juror, "PUT", "/competitions/{id}/admission/ballot", ballot)
}

pub fn vote_in_round_1(juror: web.Client, id: Str, against: [Int]) {
  ballot = json.object().put("against", copy against).finish()
  _ = call(juror, "PUT", "/competitions/{id}/rounds/1/ballot", ballot)
}

pub fn sign(juror: web.Client, id: Str) { _ = call(juror, "POST", "/competitions/{id}/signatures") }
