// What a refused request gets.
import server/scenarios { Reply }

pub fn is_refusal(reply: Reply, status: Int, code: Str) -> Bool {
  reply.status() == status and reply.text_at("error") == code
}

pub fn is_bad_input(reply: Reply, field: Str) -> Bool {
  reply.status() == 400 and reply.text_at("field") == field
}
