import json
import server/scenarios { anonymous, as_user, kill, Reply, start }
import ./clients { open_studio, with_server }
import ./sample_plans { SamplePlan, two_of_each }

with scenarios

fn send_name(path: Str, name: Str) -> Reply {
  anonymous()
    .post(path, json.object().put("name", name).put("password", "a long password").finish())
}

fn expect_too_long(name: Str) {
  refused = send_name("/join", name)
  expect refused.status() == 400 and refused.text_at("message").contains("too long")
  expect refused.text_at("error") == "bad_name"

  // A login gets 400 in place of 401 if the name is over 1,024 bytes once it's normalized, which
  // can triple its size.
  login = send_name("/login", name)
  expect if name.size <= 1_024 / 3 { login.status() == 401 } else { not login.contains("token") }
}

test "a member whose name isn't in ASCII can sign up, log in and claim a run" {
  name = each("Анастасия Александровна Овчинникова", "लक्ष्मीनारायण सुब्रमण्यम", "é".repeat(64))
  with_server(() => {
    studio = open_studio("lea", two_of_each)
    expect send_name("/join", name).status() == 200
    kill()
    start([])
    tester = as_user("tester").with_login(send_name("/login", name))
    expect tester.post("{studio.path}/testers", studio.new_code()).status() == 201
    _ = studio.register(tester, ["Pixel", "Galaxy"])
    expect studio.claim_run(tester).text_at("tester") == name
  })
}

test "a name of 65 characters is too long" {
  with_server(() => expect_too_long(each("é", "x").repeat(65)))
}

// Letters of one to four bytes, an accent that combines, and two that grow when they're compared.
const letters = ["x", "é", "Ж", "ई", "語", "𠮷", "😀", "\u{301}", "Ⱥ", "\u{958}"]

type Letter = Int where 0 <= it < 10
type Letters = List<Letter> where not it.is_empty()
type Length = Int where 1 <= it <= 300

fn text_of(picks: Letters, length: Int) -> Text {
  List.filled_by(length, at => letters[picks[at % picks.size]]).join("")
}

test "a member's name is refused exactly when it's too long" (picks: Letters, drawn: Length) {
  set_time_limit(5m)
  with_server(
    () => for length in Set.of([drawn, 63, 64, 65]) {
      name = text_of(picks, length)
      if length <= 63 or (length == 64 and name.size <= 254) {
        expect send_name("/join", name).text_at("name") == name
        expect send_name("/login", name).text_at("name") == name
      } else {
        expect_too_long(name)
      }
    }
  )
}

test "the 64th character of a name has to fit in 254 bytes" {
  with_server(() => {
    expect send_name("/join", "😀".repeat(63) + "é").status() == 200
    expect_too_long("😀".repeat(63) + each("語", "😀"))
  })
}

test "the other limits on text count characters too" (picks: Letters) {
  set_time_limit(5m)
  with_server(() => {
    (name, note) = (text_of(picks, 80), text_of(picks, 2_000))
    studio = open_studio("lea", SamplePlan { ..two_of_each, name, phones: [name, "Galaxy"] })
    tom = studio.tester("tom", [name])
    expect studio.list_fixes(name, []).status() == 201
    expect studio.claim_with(tom, "phone={name.percent_encode()}").text_at("build") == name
    report = json.object().put("result", "failed").put("note", note).finish()
    expect tom.put("{studio.path}/runs/1/result", report).text_at("note") == note
  })
}

test "a name of any length has to be visible, have no slash and be unlike the others" {
  with_server(() => {
    name = "é".repeat(each(2, 60))
    for bad in ["", " {name}", "{name}\u{200b}", "{name}\tx", "{name}/x", "a/b@example.com", ".."] {
      expect send_name("/join", bad).text_at("message") == "that isn't a valid name"
    }

    expect send_name("/join", name).status() == 200
    expect send_name("/join", name.replace("é", "É")).status() == 409
  })
}

test "logging out ends just that token, even after a restart" {
  with_server(() => {
    first = open_studio("lea", two_of_each).tester("tom", ["Pixel", "Galaxy"])
    second = clients.log_in("tom")
    expect first.post("/logout", "").status() == 204
    expect first.get("/plans").status() == 401 and second.get("/plans").status() == 200

    kill()
    start([])
    expect first.get("/plans").status() == 401 and second.get("/plans").status() == 200
  })
}
