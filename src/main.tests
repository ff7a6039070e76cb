// What holds for the server as a whole, and for every screen.
import calls { Edit }
import test_tabs { css }
import server/scenarios { Call, anonymous }
import ./account
import ./helpers/accounts { joined, signed_in }
import ./helpers/circle { Cast, Friend, cast, details_of, member, single }
import ./helpers/scene { play }
import ./my_profile
import ./profile { Details }
import ./suggesting

test "the server starts with no settings and no data" with scenarios {
  scenarios.run(main, () => { expect anonymous().get("/healthz").status() == 200 })
}

table Field  | limit: Int {
  name       | 60
  place      | 40
  about      | 300
  hoping_for | 150
  contact    | 150
  interest   | 24
  reason     | 400
}

// A call with the text MARK in this field.
fn marked_call(field: Field) -> Call {
  Cast { ann, bo, fay, .. } = cast()
  var details = details_of("Fay")
  match field {
    :name => return fay.client.new_call(Server.account.rename(Edit.of("Fay", "MARK")))
    :reason => return fay.client.new_call(Server.suggesting.suggest(ann.id, bo.id, "MARK"))
    :place => details.place = "MARK"
    :about => details.about = "MARK"
    :hoping_for => details.hoping_for = "MARK"
    :contact => details.contact = "MARK"
    :interest => details.interests = ["MARK"]
  }

  fay.client.new_call(Server.my_profile.create(details))
}

test "the server limits each text by its characters, and not its bytes" with scenarios {
  field = each(Field.all)
  play(() => {
    call = marked_call(field)
    for (size, status) in [(field.limit + 1, 400), (field.limit, 200)] {
      body = call.body.replace("MARK", "\u{e9}".repeat(size))
      expect Call { ..call, body }.send().status() == status
    }
  })
}

test "the top bar fits a phone, a tablet and a laptop" with scenarios, test_tabs {
  play(() => {
    tab = member("Devon Alexandria Marchetti-Whitlock").client.open_tab("/")
    for width in [340, 600, 660, 730, 780, 880, 1060, 1220] {
      tab.resize(width, 800)
      expect not tab.overflows_horizontally(css(".shell > header"))
      expect not tab.overflows_horizontally(css(".shell nav"))
      expect tab.bounding_box(css(".brand")).height < 45.0
    }
  })
}

test "a long first name doesn't push the board off a phone" with scenarios, test_tabs {
  play(() => {
    Cast { ann, fay, .. } = cast()
    _ = single("Maria-Magdalena-Konstantina-Papadopoulou")
    tab = fay.client.open_tab("/friends/{ann.id}")
    tab.resize(340, 800)
    expect not tab.overflows_horizontally(css("html"))
  })
}

test "each of a member's screens fits a phone, with every text at its longest"
    with scenarios, test_tabs {
  set_time_limit(2m)
  play(() => {
    Cast { ann, bo, fay, gus, mo } = cast()
    longest = Details {
      ..details_of("Bo"),
      place: "W".repeat(40),
      about: "W".repeat(300),
      hoping_for: "W".repeat(150),
      interests: List.filled_by(6, i => "W".repeat(23) + "{i}"),
      contact: "W".repeat(150),
    }

    bo.rename("W".repeat(60))
    _ = bo.client.send(Server.my_profile.update(Edit.of(details_of("Bo"), longest)))
    fay.suggest(ann, bo, "W".repeat(400))
    gus.suggest(bo, ann, "W".repeat(400))
    expect_to_fit(ann, ["/", "/matchmakers"])
    expect_to_fit(bo, ["/profile", "/account"])
    expect_to_fit(fay, ["/friends/{ann.id}"])
    expect_to_fit(gus, ["/friends", "/friends/{bo.id}"])
    expect_to_fit(mo, ["/friends/{ann.id}"])

    ann.answer(bo, :yes)
    bo.answer(ann, :yes)
    expect_to_fit(ann, ["/"])
    ann.rule_out(bo)
    expect_to_fit(ann, ["/ruled-out"])
  })
}

fn expect_to_fit(viewer: Friend, paths: [Text]) {
  for path in paths {
    tab = viewer.client.open_tab(path)
    tab.resize(340, 800)
    expect not tab.overflows_horizontally(css("html"))
    tab.close()
  }
}

test "a member who is refused People sees the logo once" with scenarios, test_tabs {
  play(() => {
    expect member("Ann").client.open_tab("/people").count(css(".brand img")) == 1
  })
}

test "every address shows the logo once, whether or not it's refused" with scenarios, test_tabs {
  set_time_limit(2m)
  play(() => {
    client = match each(0..4) {
      0 => member("Ann").client
      1 => signed_in("host")
      2 => joined("Wes")
      else => anonymous()
    }

    tab = client.open_tab("/")
    paths =
      "/people /nowhere /profile /matchmakers /ruled-out /friends /friends/nobody /account /reset /"
    for path in paths.words() {
      tab.visit(path)
      expect tab.count(css(".brand img")) == 1
    }
  })
}
