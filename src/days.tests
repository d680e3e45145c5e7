// The table that --days prints.
import server/scenarios { run_command }
import ./main { expect_printed, with_tool }
import ./samples { hobart }

test "the table has a row for each day, and follows the leaves" with scenarios {
  with_tool(() => {
    rows = run_command("equator.json --days").stdout.lines()
    expect rows.size == 366
    expect rows[0] == "month,day,daylight,sunny,dappled,shaded"
    expect rows[59] == "Feb,28,720,0,0,720"
    expect rows[60] == "Mar,1,720,0,360,360"
    expect rows[334] == "Nov,30,720,0,360,360"
    expect rows[335] == "Dec,1,720,0,0,720"
  })
}

test "a season lists only its months, in the order written and once each" with scenarios {
  with_tool(() => {
    year = run_command("equator.json --days").stdout.lines()
    rows = run_command("equator.json --days --season Mar,Dec-Jan,Mar").stdout.lines()
    expect rows == year[..1] + year[60..91] + year[335..] + year[1..32]
  })
}

test "a southern summer's days run over the new year" with scenarios {
  table = """
    month,day,daylight,sunny,dappled,shaded
    Dec,1,894,286,0,608
    Dec,2,896,288,0,608
    Dec,3,898,289,0,609
    Dec,4,898,289,0,609
    Dec,5,900,291,0,609
    Dec,6,902,292,0,610
    Dec,7,902,292,0,610
    Dec,8,904,292,0,612
    Dec,9,904,293,0,611
    Dec,10,906,294,0,612
    Dec,11,906,294,0,612
    Dec,12,906,294,0,612
    Dec,13,908,295,0,613
    Dec,14,908,296,0,612
    Dec,15,908,296,0,612
    Dec,16,908,296,0,612
    Dec,17,910,297,0,613
    Dec,18,910,297,0,613
    Dec,19,910,297,0,613
    Dec,20,910,297,0,613
    Dec,21,910,297,0,613
    Dec,22,910,297,0,613
    Dec,23,910,297,0,613
    Dec,24,910,297,0,613
    Dec,25,910,297,0,613
    Dec,26,910,297,0,613
    Dec,27,908,296,0,612
    Dec,28,908,296,0,612
    Dec,29,908,296,0,612
    Dec,30,908,295,0,613
    Dec,31,906,294,0,612
    Jan,1,906,294,0,612
    Jan,2,904,293,0,611
    Jan,3,904,293,0,611
    Jan,4,902,292,0,610
    Jan,5,902,292,0,610
    Jan,6,900,291,0,609
    Jan,7,900,291,0,609
    Jan,8,898,289,0,609
    Jan,9,896,288,0,608
    Jan,10,896,288,0,608
    Jan,11,894,286,0,608
    Jan,12,892,285,0,607
    Jan,13,892,284,0,608
    Jan,14,890,283,0,607
    Jan,15,888,282,0,606
    Jan,16,886,280,0,606
    Jan,17,884,280,0,604
    Jan,18,882,279,0,603
    Jan,19,880,278,0,602
    Jan,20,878,276,0,602
    Jan,21,876,275,0,601
    Jan,22,874,273,0,601
    Jan,23,872,272,0,600
    Jan,24,870,271,0,599
    Jan,25,868,270,0,598
    Jan,26,866,269,0,597
    Jan,27,864,268,0,596
    Jan,28,862,266,0,596
    Jan,29,860,265,0,595
    Jan,30,856,263,0,593
    Jan,31,854,262,0,592

    """

  expect_printed("- --days --season Dec-Jan", hobart, table)
}
