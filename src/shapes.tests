// Whole reports for boxes whose heights are shapes.
import json
import server/scenarios { run_command }
import ./commands { expect_report, with_tool }

test "a shape's height follows the box's width" with scenarios {
  source = """
    layout phone 320 gap=8 margin=8
    +~~~~~~~~~~~~~~~~~~~~~+
    | lead h=16:9+96      |
    +~~~~~~~~~~~~~~~~~~~~~+
    +~~~~~~~~~+ +~~~~~~~~~+
    | world   | | sport   |
    | h=1:1   | | h=6:4   |
    +~~~~~~~~~+ +~~~~~~~~~+
    +---------+ +~~~~~~~~~+
    | thumb   | : teaser  :
    | w=100   | : h>=40   :
    | h=16:9  | :         :
    +---------+ +~~~~~~~~~+
    """
  expected = """
    reading order
      1. lead
      2. world
      3. sport
      4. thumb
      5. teaser

    layout phone 320 gap=8 margin=8
      column w>=109 h>=auto
        box lead w>=1 h=16:9+96
        row w>=10 h=auto
          box world w>=1 h=1:1 share=12
          box sport w>=1 h=6:4 share=12
        row w>=109 h>=auto
          box thumb w=100 h=16:9
          box teaser w>=1 h>=40

    screen 320 x 504 (phone)
      box       x    y  width  height
      lead      8    8    304     267
      world     8  283    148     148
      sport   164  283    148      99
      thumb     8  439    100      57
      teaser  116  439    196      57
      row at 8,283: world 148 + gap 8 + sport 148 + blank 0 = 304
      row at 8,439: thumb 100 + gap 8 + teaser 196 = 304

    screen 375 x 562 (phone)
      box       x    y  width  height
      lead      8    8    359     298
      world     8  314    175     175
      sport   191  314    175     117
      thumb     8  497    100      57
      teaser  116  497    251      57
      row at 8,314: world 175 + gap 8 + sport 175 + blank 1 = 359
      row at 8,497: thumb 100 + gap 8 + teaser 251 = 359

    """
  expect_report(source, "--width 320 --width 375", expected)
}

test "shapes stop growing with the page, and stretch beside a taller sidebar" with scenarios {
  source = """
    layout desktop 1024 gap=16 margin=24 max=1280
    +~~~~~~~~~~~~~~~~~~~~~~~~~~~+ +-------------+
    | lead h=16:9+96            | | weather     |
    |                           | | w=300 h=140 |
    |                           | +-------------+
    |                           | +-------------+
    +~~~~~~~~~~~~~~~~~~~~~~~~~~~+ : most-read   :
    +~~~~~~~~~~~~+ +~~~~~~~~~~~~+ : w=300       :
    : world      : : sport      : : h>=600      :
    : h>=16:9+64 : : h>=16:9    : :             :
    +~~~~~~~~~~~~+ +~~~~~~~~~~~~+ +-------------+
              +-----------------------+
              | advert w=970 h=250    |
              +-----------------------+
    """
  expected = """
    reading order
      1. lead
      2. weather
      3. world
      4. sport
      5. most-read
      6. advert

    layout desktop 1024 gap=16 margin=24 max=1280
      column w>=970 h>=auto
        row w>=334 h>=auto
          column w>=18 h>=auto
            box lead w>=1 h=16:9+96
            row w>=18 h>=auto
              box world w>=1 h>=16:9+64 share=15
              box sport w>=1 h>=16:9 share=15
          column w=300 h>=756
            box weather w=300 h=140
            box most-read w=300 h>=600
        row w=970 h=250
          blank share=10
          box advert w=970 h=250
          blank share=10

    screen 1024 x 1070 (desktop)
      box          x    y  width  height
      lead        24   24    660     468
      weather    700   24    300     140
      world       24  508    322     272
      sport      362  508    322     272
      most-read  700  180    300     600
      advert      27  796    970     250
      row at 24,24: group 660 + gap 16 + group 300 = 976
      row at 24,508: world 322 + gap 16 + sport 322 + blank 0 = 660
      row at 24,796: blank 3 + advert 970 + blank 3 = 976

    screen 1281 x 1260 (desktop)
      box          x    y  width  height
      lead        25   24    916     612
      weather    957   24    300     140
      world       25  652    450     318
      sport      491  652    450     318
      most-read  957  180    300     790
      advert     156  986    970     250
      row at 25,24: group 916 + gap 16 + group 300 = 1232
      row at 25,652: world 450 + gap 16 + sport 450 + blank 0 = 916
      row at 25,986: blank 131 + advert 970 + blank 131 = 1232

    screen 2560 x 1260 (desktop)
      box           x    y  width  height
      lead        664   24    916     612
      weather    1596   24    300     140
      world       664  652    450     318
      sport      1130  652    450     318
      most-read  1596  180    300     790
      advert      795  986    970     250
      row at 664,24: group 916 + gap 16 + group 300 = 1232
      row at 664,652: world 450 + gap 16 + sport 450 + blank 0 = 916
      row at 664,986: blank 131 + advert 970 + blank 131 = 1232

    """
  expect_report(source, "--width 1024 --width 1281 --width 2560", expected)
}

test "--json has shapes and maximums" with scenarios {
  source = """
    layout wide 400 gap=10 max=900
    +~~~~~~~~~~~~~+ +---------+
    : clip w<=480 : | logo    |
    : h>=16:9+30  : | w=90    |
    :             : | h=1:1   |
    +~~~~~~~~~~~~~+ +---------+
    """
  expected = [
    `{"reading_order":["clip","logo"],`,
    `"layouts":[{"name":"wide","width":400,"gap":10,"margin":0,"max_width":900,`,
    `"root":{"kind":"row","min_width":101,"max_width":580,"min_height":null,"parts":[`,
    `{"kind":"box","name":"clip","min_width":1,"max_width":480,`,
    `"min_height":{"across":16,"down":9,"plus":30},"share":16},`,
    `{"kind":"gap","size":10},`,
    `{"kind":"box","name":"logo","width":90,"height":{"across":1,"down":1,"plus":0}},`,
    `{"kind":"blank"}]}}],`,
    `"screens":[{"width":1000,"height":300,"layout":"wide","boxes":[`,
    `{"name":"clip","x":50,"y":0,"width":480,"height":300},`,
    `{"name":"logo","x":540,"y":0,"width":90,"height":90}],`,
    `"rows":[`,
    `{"x":50,"y":0,"width":900,"height":300,"parts":[`,
    `{"kind":"box","name":"clip","width":480},`,
    `{"kind":"gap","width":10},`,
    `{"kind":"box","name":"logo","width":90},`,
    `{"kind":"blank","width":320}]}]}]}`,
  ]
  expect_report(source, "--width 1000 --json", json.pretty(expected.join("")) + "\n")
}

test "the example's lead keeps its shape, and stops growing" with scenarios {
  with_tool(() => {
    expect run_command("home -w 2560").stdout.contains("  lead        664   112    916     612\n")
  })
}
