import server/scenarios { anonymous }
import ./helpers { coordinator, five_yeses, invited, sheet_lines, surveyed }
import ./main { play }

test "the spreadsheet has each village's figures, and no gap from too few" with scenarios {
  play(() => {
    nadia = surveyed([
      ("Goth Sono", "yy yy yy yn yn pn", "yy ny py ny yp"),
      ("Miro Khan", five_yeses, "nn nn nn nn"),
      ("=Warah", "", ""),
    ])

    lines = sheet_lines(nadia)
    expect lines[0]
      == "Village,District,Finding,Interviews by distributors,Independent interviews,"
        + "Enough: % yes to distributors,Enough: % yes to independent listeners,Enough: gap,"
        + "Fair: % yes to distributors,Fair: % yes to independent listeners,Fair: gap,"
        + "Latest delivery"
    expect lines[1..] == [
      `'=Warah,Qambar,Independent visit needed,0,0,,,,,,,`,
      "Goth Sono,Dadu,Praise may be politeness,6,5,83,40,43,50,80,-30,",
      "Miro Khan,Qambar,Independent visit needed,5,4,100,,,100,,,",
    ]
  })
}

test "only a coordinator can download it" with scenarios {
  play(() => {
    expect coordinator().get("/findings.csv").status() == 200
    expect invited("Asif").0.get("/findings.csv").status() == 403
    expect anonymous().get("/findings.csv").status() == 401
  })
}
