// A record's stamp is worked out again at each read, and must never change. The stamps that are
// written out here came from earlier releases, so if one differs, mend the code and not the test.
import keys
import server/scenarios
import ./scenes { test_keys, with_practice }

with scenarios
with Keys, keys.KeyChecks = test_keys()

test "a stamp stays as it was released, with a first address, a corrected one and a restored one" {
  with_practice(practice => {
    (marker, building) = (practice.add_marker(3000), practice.add_building(3200, "12 Shore Raod"))
    _ = practice.add_marker(2000)
    _ = practice.measure(building, marker, 250)
    _ = practice.issue(building)

    proposal = practice.propose([(marker, 2920)])
    expect practice.floors_of(proposal).text_at("items.0.draft") == "prepared"
    expect proposal.text_at("stamp")
      == "909ac049f231c9ed081ac549b2ff811a882a66cbfd0900a380e8cd6de300678d"

    _ = practice.correct_address(building, "12 O'Shore Road")
    stamp = "d465d4beb996d18ce6035273b8b2a79173b959450bebe729ee5938b814cbb76a"
    expect practice.floors_of(proposal).text_at("items.0.draft") == "recomputed"
    expect practice.reread(proposal).text_at("stamp") == stamp

    expect practice.apply_stamp(1, stamp).status() == 200
    _ = practice.correct_address(building, "12 Shore Raod")
    expect practice.floors_of(proposal).text_at("items.0.address") == "12 O'Shore Road"
    expect practice.reread(proposal).text_at("stamp") == stamp

    undoing = practice.propose([(marker, 3000)])
    expect practice.floors_of(undoing).text_at("items.0.address") == "12 Shore Raod"
    expect practice.floors_of(undoing).text_at("items.0.draft") == "withdrawn"
    expect undoing.text_at("stamp")
      == "8a1f45815140073b9ca6b4852bc410c26be44c71b2989ecdb5f97e8fa1373ea6"
  })
}

test "a stamp stays as it was released, with several markers and buildings, and once it's void" {
  with_practice(practice => {
    (a, b, c) = (practice.add_marker(3000), practice.add_marker(-20), practice.add_marker(0))
    _ = practice.issue(practice.survey(a, 250))
    _ = practice.survey(b, 250)
    proposal = practice.propose([(b, -40), (c, 0), (a, 2920)])
    expect proposal.text_at("stamp")
      == "f6c191d993b35cac45ed4b81ddbfbe25fdab461ee96cee3f82fbb515186a6abc"

    expect practice.surveyor.delete("/markers/{c}").status() == 204
    expect practice.reread(proposal).text_at("stamp")
      == "dede24a1ab25b45e3517b681b5594a661d63ed938bd48d52293f92aec3aefc9d"
  })
}
