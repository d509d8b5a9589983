// What --cell-width shortens, and what it leaves whole.
import server/scenarios { CommandResult, run_command }
import ../main { small_limits, with_tool }

const clauses = """
  contract,customer,governing_law_clause
  C-1,Northwind Trading Limited,English law and the courts of London
  C-2,Northwind Trading Limited,English law and the courts of London
  C-3,Northwind Trading Limited,English law and the courts of London
  C-4,Northwind Trading Limited,English law and the courts of London
  C-5,Northwind Trading Limited,New York law and arbitration in Albany
  C-6,Bolt Freight,Swiss law
  C-7,Bolt Freight,Swiss law
  C-8,Bolt Freight,Swiss law
  C-9,Bolt Freight,Singapore law

  """

fn report_at_width(width: Int, input: Str) -> CommandResult {
  run_command("{small_limits} --cell-width {width}", input: input)
}

test "--cell-width shortens just the cells that are wider" with scenarios {
  with_tool(() => {
    expect report_at_width(12, clauses) == CommandResult {
      stdout: """
        Compared 9 rows in 36 pairs.
          As text: contract, customer, governing_law_clause

        Found 3 rules, ranked by support.

        1. No two rows have the same contract.
           Supported by 36 pairs, and never broken.

        2. Rows with the same customer have the same governing_law_clause.
           Supported by 9 pairs, and broken by 7 (43.75%).
           2 records account for all of those:
             pairs  row  contract  customer      governing_law_clause
                 4    6  C-5       Northwind T…  New York la…
                vs    2  C-1       Northwind T…  English law…
                 3   10  C-9       Bolt Freight  Singapore l…
                vs    7  C-6       Bolt Freight  Swiss law

        3. Rows with the same governing_law_clause have the same customer.
           Supported by 9 pairs, and never broken.

        """,
    }

    expect report_at_width(38, clauses) == CommandResult {
      stdout: """
        Compared 9 rows in 36 pairs.
          As text: contract, customer, governing_law_clause

        Found 3 rules, ranked by support.

        1. No two rows have the same contract.
           Supported by 36 pairs, and never broken.

        2. Rows with the same customer have the same governing_law_clause.
           Supported by 9 pairs, and broken by 7 (43.75%).
           2 records account for all of those:
             pairs  row  contract  customer                   governing_law_clause
                 4    6  C-5       Northwind Trading Limited  New York law and arbitration in Albany
                vs    2  C-1       Northwind Trading Limited  English law and the courts of London
                 3   10  C-9       Bolt Freight               Singapore law
                vs    7  C-6       Bolt Freight               Swiss law

        3. Rows with the same governing_law_clause have the same customer.
           Supported by 9 pairs, and never broken.

        """,
    }
  })
}

test "--cell-width shortens the likely id too" with scenarios {
  with_tool(() => {
    input = """
      title,region,currency
      Alder master services agreement,North,USD
      Birch supply agreement,North,USD
      Cedar reseller agreement,North,EUR
      Dune lease,North,USD
      Elm lease,North,USD
      Fir lease,South,EUR
      Gum lease,South,EUR
      Hazel lease,South,EUR

      """
    expect report_at_width(6, input) == CommandResult {
      stdout: """
        Compared 8 rows in 28 pairs.
          As text: title, region, currency

        Found 3 rules, ranked by support.

        1. No two rows have the same title.
           Supported by 28 pairs, and never broken.

        2. Rows with the same region have the same currency.
           Supported by 9 pairs, and broken by 4 (30.76%).
           1 record accounts for all of those:
             pairs  row  title   region  currency
                 4    4  Cedar…  North   EUR
                vs    2  Alder…  North   USD

        3. Rows with the same currency have the same region.
           Supported by 9 pairs, and broken by 3 (25.00%).
           1 record accounts for all of those:
             pairs  row  title   currency  region
                 3    4  Cedar…  EUR       North
                vs    7  Fir l…  EUR       South

        """,
    }
  })
}

test "--cell-width counts terminal columns" with scenarios {
  with_tool(() => {
    input = """
      id,code,customer
      C-1,A,東京海上ホールディングス
      C-2,A,東京海上ホールディングス
      C-3,A,東京海上ホールディングス
      C-4,A,東京海上ホールディングス
      C-5,A,Société Générale
      C-6,B,Bolt
      C-7,B,Bolt
      C-8,B,Bolt

      """
    expect report_at_width(8, input) == CommandResult {
      stdout: """
        Compared 8 rows in 28 pairs.
          As text: id, code, customer

        Found 3 rules, ranked by support.

        1. No two rows have the same id.
           Supported by 28 pairs, and never broken.

        2. Rows with the same code have the same customer.
           Supported by 9 pairs, and broken by 4 (30.76%).
           1 record accounts for all of those:
             pairs  row  id   code  customer
                 4    6  C-5  A     Société…
                vs    2  C-1  A     東京海…

        3. Rows with the same customer have the same code.
           Supported by 9 pairs, and never broken.

        """,
    }
  })
}

test "--cell-width leaves the notes and the sentences whole" with scenarios {
  with_tool(() => {
    input = """
      title,quantity,price,term
      Alder support plan,10,$50,12
      Birch support plan,20,$45,12
      Cedar support plan,30,$40,12
      Dune support plan,40,$60,12
      Elm support plan,50,$30,12
      Fir support plan,60,$25,24
      Gum support plan,70,$20,36
      Hazel support plan,80,$15,until further notice

      """
    expect report_at_width(6, input) == CommandResult {
      stdout: """
        Compared 8 rows in 28 pairs.
          As numbers: quantity, price
          As text: title, term
          Note: term is compared as text, because row 9 has "until further notice".

        Found 4 rules, ranked by support.

        1. No two rows have the same title.
           Supported by 28 pairs, and never broken.

        2. No two rows have the same quantity.
           Supported by 28 pairs, and never broken.

        3. No two rows have the same price.
           Supported by 28 pairs, and never broken.

        4. Of two rows, the one with the higher quantity never has the higher price.
           Supported by 25 pairs, and broken by 3 (10.71%).
           1 record accounts for all of those:
             pairs  row  title   quantity  price
                 3    5  Dune …  40        $60
                vs    2  Alder…  10        $50

        """,
    }
  })
}

test "--cell-width never hides a conflict, but may cut likely ids alike" with scenarios {
  with_tool(() => {
    input = "title,code,customer\n"
      + "Supply agreement,A-100200,Northwind Trading Limited\n".repeat(4)
      + "Supply contract,A-100200,Northwind Trading Ltd\n"
      + "Lease,B,Bolt\n".repeat(3)
    expect report_at_width(6, input).stdout.contains("""
      Rows with the same code have the same customer.
         Supported by 9 pairs, and broken by 4 (30.76%).
         1 record accounts for all of those:
           pairs  row  title   code    customer
               4    6  Suppl…  A-100…  Northwind Trading Ltd
              vs    2  Suppl…  A-100…  Northwind Trading Limited

      """)
  })
}

test "--cell-width doesn't cut two conflicting cells to what looks the same" with scenarios {
  with_tool(() => {
    var input = "id,code,customer\n"
    for i, (code, usual, odd) in [
      ("A", "Northwind Trading Limited", "Northwind\u{a0}Transport Ltd"),
      ("B", "Société Générale Paris", "Socie\u{301}te\u{301} Ge\u{301}ne\u{301}rale London"),
      ("C", "Harbour Freight Limited", "Harbour\u{200b} Freight Holdings"),
      ("D", "Bolt Freight Limited", "Bolt Haulage Limited"),
    ] {
      for k in 1..=5 {
        input.add("C-{5 * i + k},{code},{if k < 5 { usual } else { odd }}\n")
      }
    }

    expect report_at_width(12, input) == CommandResult {
      stdout: """
        Compared 20 rows in 190 pairs.
          As text: id, code, customer

        Found 3 rules, ranked by support.

        1. No two rows have the same id.
           Supported by 190 pairs, and never broken.

        2. Rows with the same code have the same customer.
           Supported by 24 pairs, and broken by 16 (40.00%).
           4 records account for all of those:
             pairs  row  id    code  customer
                 4    6  C-5   A     Northwind\u{a0}Transport Ltd
                vs    2  C-1   A     Northwind Trading Limited
                 4   11  C-10  B     Socie\u{301}te\u{301} Ge\u{301}ne\u{301}rale London
                vs    7  C-6   B     Société Générale Paris
                 4   16  C-15  C     Harbour\u{200b} Freight Holdings
                vs   12  C-11  C     Harbour Freight Limited
                 4   21  C-20  D     Bolt Haulag…
                vs   17  C-16  D     Bolt Freigh…

        3. Rows with the same customer have the same code.
           Supported by 24 pairs, and never broken.

        """,
    }
  })
}

test "--cell-width leaves counts, row numbers, numbers and dates whole" with scenarios {
  with_tool(() => {
    input = "name,fee,due\n" + "Acme,980000,2026-01-31\n".repeat(1000) + "Bolt,1250000,2025-12-01\n"
    output = run_command("--cell-width 2", input: input).stdout
    expect output.contains("""
           pairs   row  name  fee
           1,000  1002  B…    1250000
              vs     2  A…    980000

      """)
    expect output.contains("1,000  1002  B…    2025-12-01\n")
  })
}

test "each mistake with --cell-width exits 2, and names it" with scenarios {
  with_tool(() => {
    for rest in ["1", "0", "-3", "2.5", "wide", "''", "", "12 --json", "12 --worklist"] {
      refused = run_command("--cell-width {rest}", input: clauses)
      expect refused.exit_code == 2 and refused.stdout == ""
      expect refused.stderr.lines()[0].contains("--cell-width")
    }

    expect run_command("--help").stdout.contains("--cell-width N")
  })
}
