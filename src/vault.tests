const root = Attempt.root()
const helical = Attempt.root().child(1, 1)
const spur = Attempt.root().child(2, 1)

fn gears() -> Vault {
  Vault.new(0, Map.of_pairs([
    ("sun", Revision { number: 3, design: "steel" }),
    ("ring", Revision { number: 7, design: "iron" }),
  ]))
}

test "an edit is seen at once, but isn't permanent" {
  var vault = gears()
  _ = vault.revise(helical, "sun", "bronze")
  expect vault.visible("sun") == Revision { number: 4, design: "bronze" }
  expect vault.visible("ring") == Revision { number: 7, design: "iron" }
  expect vault.permanent == gears().permanent
}

test "a failed branch restores its parent's tentative revision, and not the permanent one" {
  var vault = gears()
  _ = vault.revise(root, "sun", "hardened")
  own = vault.revise(helical, "sun", "helical")
  childs = vault.revise(helical.child(3, 1), "ring", "helical")

  expect vault.cancel(helical) == [own, childs]
  expect vault.visible("sun") == Revision { number: 4, design: "hardened" }
  expect vault.visible("ring") == Revision { number: 7, design: "iron" }
  expect vault.revise(spur, "sun", "spur").revision.number == 5
}

test "canceling a branch covers its descendants, but not its siblings or its next try" {
  var vault = gears()
  _ = vault.cancel(helical)
  expect vault.is_canceled(helical) and vault.is_canceled(helical.child(3, 2))
  expect not vault.is_canceled(root) and not vault.is_canceled(spur)
  expect not vault.is_canceled(root.child(1, 2))
}
