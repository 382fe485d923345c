// Plays the example in README.md, step by step.
import test_tabs { open_tab }
import server/scenarios { wait }
import ./account { join_by_form }
import ./main { play }

test "the README's example ends in an accepted offer" with scenarios, test_tabs {
  play(() => {
    ann = open_tab("/")
    join_by_form(ann, "ann")
    ann.click("Open a case")
    ann.type("Company being wound up", "Harlow Mills")
    ann.click("Open the case")
    for (creditor, name) in [("Bank", "bo"), ("Dyers", "cy"), ("Haulage", "di")] {
      ann.type("Creditor", creditor)
      ann.type("Their representative's email", "{name}@example.com")
      ann.click("Appoint")
    }

    ann.click("Debts")
    ann.click("Enter a debt")
    ann.type("Debtor", "Kestrel")
    ann.type("Amount owed (GBP)", "1,000")
    ann.click("Enter the debt")

    member = open_tab("/", browser: "private")
    for (name, sum, period) in [("bo", "600", "1 month"), ("cy", "750", "1 year")] {
      join_by_form(member, name)
      member.click("Take your seat")
      member.click("Kestrel")
      member.click("Give your instructions")
      member.type("Sum 1", sum)
      member.click("Choose a period for sum 1")
      member.click(period)
      member.click("Save instructions")
      member.click("Sign out")
    }

    wait(5s)
    ann.click("Enter an offer")
    ann.type("Amount 1", "600")
    ann.type("Date 1", "2027-03-02")
    ann.click("Add one")
    ann.type("Amount 2", "200")
    ann.type("Date 2", "2027-09-01")
    expect ann.is_visible("2 of 3 satisfied. A majority is 2.")

    ann.click("Save the offer")
    ann.click("Record acceptance")
    ann.click("Accept the offer")
    expect ann.is_visible("Settled for £800 in 2 installments, by Sep 1, 2027")
  })
}
