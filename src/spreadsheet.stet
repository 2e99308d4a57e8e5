// The payments as a file, for the bookkeeper's own accounts.
import csv
import server/backend { User }
import server/http
import server/sheets
import ./payments
import ./state { database }

// A void payment has its amount in a column of its own, so that a sum of the amounts is right.
pub fn payments_csv(user: User, request: http.Request) -> http.Response {
  database.read(request, db => {
    rows = payments.list(user, db, none) catch _ { panic("a client who has paid isn't deleted") }
    var sheet = csv.Writer.for_people(',', [:general, :words, :words, :general, :general, :words])
    sheet.write_row(["Received", "Client", "Reference", "Amount", "Voided", "Recorded by"])
    for row in rows.reversed().sorted_by(row => row.receipt.received_on) {
      amount = row.receipt.amount.text()
      sheet.write_row([
        "{row.receipt.received_on}",
        row.client,
        row.receipt.reference,
        if row.is_void { "" } else { amount },
        if row.is_void { amount } else { "" },
        row.recorded_by,
      ])
    }

    sheets.download("payments.csv", sheet)
  })
}
