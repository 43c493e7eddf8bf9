fn after_all(contacts: [Contact]) -> Patience {
  var patience = Patience.asking(0)
  for contact in contacts { patience = patience.after(contact) }
  patience
}

fn lost(count: Int) -> List<Contact> { List.filled(count, Contact.unavailable) }

test "ten lost links in a row lead to a last chance, and any other link breaks the row" {
  expect after_all(lost(9)) == :asking(9) and after_all(lost(10)) == :last_chance
  expect after_all(lost(9) + [each(Contact.answered, Contact.not_tried)] + lost(9)) == :asking(9)
}

test "only a request uses up the last chance" {
  expect after_all(lost(10) + [:not_tried]) == :last_chance
  expect after_all(lost(10) + [:not_tried, :answered]) == :asking(0)
  expect after_all(lost(10) + [:not_tried, :unavailable]) == :given_up
}

test "giving up is final" {
  expect after_all(lost(11) + [each(Contact.all)]) == :given_up
}
