fn root() -> Attempt { Attempt.root() }
fn helical() -> Attempt { Attempt.root().child(1, 1) }
fn spur() -> Attempt { Attempt.root().child(2, 1) }

fn gears() -> Vault {
  Vault.new(0, Map.of_pairs([
    ("sun", Revision { number: 3, design: "steel" }),
    ("ring", Revision { number: 7, design: "iron" }),
  ]))
}

test "an edit is seen at once, but isn't permanent" {
  var vault = gears()
  _ = vault.revise(helical(), "sun", "bronze")
  expect vault.visible("sun") == Revision { number: 4, design: "bronze" }
  expect vault.visible("ring") == Revision { number: 7, design: "iron" }
  expect vault.permanent == gears().permanent
}

test "a failed branch restores its parent's tentative revision, and not the permanent one" {
  var vault = gears()
  _ = vault.revise(root(), "sun", "hardened")
  own = vault.revise(helical(), "sun", "helical")
  childs = vault.revise(helical().child(3, 1), "ring", "helical")

  expect vault.undo_branch(helical()) == [own, childs]
  expect vault.visible("sun") == Revision { number: 4, design: "hardened" }
  expect vault.visible("ring") == Revision { number: 7, design: "iron" }
  expect vault.revise(spur(), "sun", "spur").revision.number == 5
}

test "a branch's failure covers its descendants, but not its siblings or its next try" {
  var vault = gears()
  _ = vault.undo_branch(helical())
  expect vault.failures.covers(helical()) and vault.failures.covers(helical().child(3, 2))
  expect not vault.failures.covers(root()) and not vault.failures.covers(spur())
  expect not vault.failures.covers(root().child(1, 2))
}

fn prepare(needed: [Edit]) -> Request { :prepare(Frozen.of(copy needed)) }

fn Vault.vote(edit self, needed: [Edit]) -> Reply {
  expect @answer(:sweep) == :swept
  @answer(prepare(needed))
}

test "a yes survives a crash, and a commit makes the last edit of each part permanent" {
  var vault = gears()
  needed = [vault.revise(root(), "sun", "hardened"), vault.revise(spur(), "sun", "spur")]
  expect vault.vote(needed) == :yes
  expect vault.permanent == gears().permanent

  vault.crash()
  expect vault.answer(prepare(needed)) == :yes
  expect vault.answer(:commit) == :done
  expect vault.permanent["sun"] == Revision { number: 5, design: "spur" }
  expect vault.permanent["ring"] == Revision { number: 7, design: "iron" }
}

test "a vault that lost a needed edit votes no, even if later work is intact" {
  var vault = gears()
  lost = vault.revise(root(), "sun", "hardened")
  vault.crash()
  kept = vault.revise(spur(), "ring", "spur")
  expect vault.vote([lost, kept]) == :no
  expect vault.answer(prepare([lost, kept])) == :no
}

test "a vault that lost only a failed branch's edit votes yes" {
  var vault = gears()
  _ = vault.revise(helical(), "sun", "helical")
  vault.crash()
  expect vault.vote([vault.revise(spur(), "sun", "spur")]) == :yes
}

test "a vault that holds an edit which nobody handed up votes no" {
  var vault = gears()
  _ = vault.revise(helical(), "sun", "helical")
  expect vault.vote([]) == :no
}

test "late requests change nothing once the outcome is known" {
  var vault = gears()
  needed = [vault.revise(root(), "sun", "hardened")]
  expect vault.vote(needed) == :yes
  outcome = each(Request.commit, Request.abort)
  _ = vault.answer(outcome)
  settled = copy vault

  _ = vault.answer(each(Request.sweep, prepare(needed), outcome))
  expect vault == settled
  expect (vault.permanent == gears().permanent) == (outcome is :abort)
}

test "a crash keeps the saved edits and no others, and later work builds on them" {
  var vault = gears()
  parents = vault.revise(root(), "sun", "hardened")
  saved = vault.revise(helical(), "sun", "helical")
  expect vault.save([saved])
  _ = vault.revise(helical(), "ring", "helical")

  vault.crash()
  expect vault.tentative == [saved] and vault.permanent == gears().permanent
  later = vault.revise(spur(), "sun", "spur")
  expect later.revision.number == 6
  expect vault.vote([parents, saved, later]) == :no
}

test "edits that were saved out of order outlast a crash in order, and get a yes" {
  var vault = gears()
  needed = [vault.revise(root(), "sun", "hardened"), vault.revise(helical(), "sun", "helical")]
  expect vault.save(needed[1..]) and vault.save(needed)
  expect vault.answer(:sweep) == :swept
  vault.crash()
  expect vault.answer(prepare(needed)) == :yes
}

test "a save that finds an edit erased saves nothing" {
  var vault = gears()
  lost = vault.revise(helical(), "sun", "helical")
  vault.crash()
  expect not vault.save([lost, vault.revise(spur(), "ring", "spur")])
  expect vault.saved.is_empty()
}

test "a saved edit goes for good if its branch fails or the change aborts" {
  var vault = gears()
  expect vault.save([vault.revise(helical(), "sun", "helical")])
  vault.crash()
  if each(true, false) { _ = vault.undo_branch(helical()) } else { _ = vault.answer(:abort) }
  vault.crash()
  expect vault.saved.is_empty() and vault.visible("sun") == gears().visible("sun")
}

test "retracting undoes an attempt's own unsaved edits, and nobody else's" {
  var vault = gears()
  parents = vault.revise(root(), "sun", "hardened")
  saved = vault.revise(helical(), "sun", "helical")
  expect vault.save([saved])
  later = vault.revise(helical(), "sun", "ground")

  expect vault.retract(helical()) == [later]
  expect vault.tentative == [parents, saved]
}

test "a vault gives up at the deadline until its yes, and then only if it knows of an abort" {
  var vault = gears()
  expect vault.gives_up_at_deadline(knows_of_abort: false)
  _ = vault.answer(:sweep)
  expect vault.gives_up_at_deadline(knows_of_abort: false)

  expect vault.answer(prepare([])) == :yes
  expect not vault.gives_up_at_deadline(knows_of_abort: false)
  expect vault.gives_up_at_deadline(knows_of_abort: true)

  _ = vault.answer(each(:commit, :abort))
  expect not vault.gives_up_at_deadline(knows_of_abort: each(false, true))
}
