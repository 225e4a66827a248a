import tasks
import test_tabs { css }
import server/scenarios { becomes_true, wait }
import ./call_sheet
import ./main { play }
import ./town { sample_town }

with scenarios

test "the team sees who is calling a pantry, until they get no answer" with test_tabs {
  play(() => {
    town = sample_town()
    (ann, admin) = (town.ann.open_tab("/pantries/{town.bethel}"), town.admin.open_tab("/calls"))
    ann.click("I'm calling now")
    expect becomes_true(
      3s,
      () => admin.texts(css(".group-last_trustworthy .on-the-line")) == ["ann is calling now"],
    )

    ann.click("No answer")
    expect ann.address() == "/calls"
    expect becomes_true(3s, () => admin.count(css(".on-the-line")) == 0)
    expect admin.screen().contains("ann got no answer")
  })
}

test "'No answer' doesn't throw away a note that hasn't been added" with test_tabs {
  play(() => {
    town = sample_town()
    tab = town.ann.open_tab("/pantries/{town.bethel}")
    tab.type("Note for the team", "Their voicemail says that they've moved.")
    tab.click("No answer")
    expect tab.address() == "/pantries/{town.bethel}"
    expect tab.value("Note for the team") == "Their voicemail says that they've moved."
  })
}

test "of two volunteers who start the same call at once, one is told to try the next" {
  play(() => {
    town = sample_town()
    team = [copy town.ann, copy town.admin]
    simulate(only: [], () => {
      replies = tasks.map_index(2, i => team[i].post_call(Server.callers.start(town.bethel)))
      expect replies.count(reply => reply.status() == 200) == 1
      expect replies.count(reply => reply.contains("has just started calling")) == 1
    })
  })
}

test "only its caller can finish a call, but a forgotten one ends by itself" {
  play(() => {
    town = sample_town()
    town.ann.send(Server.callers.start(town.bethel))
    town.admin.send(Server.callers.finish(town.bethel))
    wait(14m)
    expect town.admin.send(Server.call_sheet.get(town.bethel)).line == :busy("ann")
    wait(61s)
    town.admin.send(Server.callers.start(town.bethel))
    town.admin.send(Server.callers.finish(town.bethel))
    expect town.ann.send(Server.call_sheet.get(town.bethel)).line is :free
  })
}
