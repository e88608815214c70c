import json
import server/scenarios { anonymous, as_user, kill, Reply, start }
import ./clients { open_studio, two_of_each }
import ./main

with scenarios

fn with_server(scene: fn()) { scenarios.run(main.main, scene) }

fn send_name(path: Str, name: Str) -> Reply {
  anonymous()
    .post(path, json.object().put("name", name).put("password", "a long password").finish())
}

fn expect_too_long(name: Str) {
  refused = send_name("/join", name)
  expect refused.status() == 400 and refused.text_at("message").contains("too long")
  expect refused.text_at("error") == "bad_name" and send_name("/login", name).status() == 401
}

test "a member whose name isn't in ASCII can sign up, log in and claim a run" {
  name = each("Анастасия Александровна Овчинникова", "लक्ष्मीनारायण सुब्रमण्यम", "é".repeat(64))
  with_server(() => {
    studio = open_studio("lea", two_of_each)
    expect send_name("/join", name).status() == 200
    kill()
    start([])
    tester = as_user("tester").with_login(send_name("/login", name))
    expect tester.post("{studio.path}/testers", studio.new_code()).status() == 201
    _ = studio.register(tester, ["Pixel", "Galaxy"])
    expect studio.claim_run(tester).text_at("tester") == name
  })
}

test "a name of 65 characters is too long" {
  with_server(() => expect_too_long(each("é", "x").repeat(65)))
}
