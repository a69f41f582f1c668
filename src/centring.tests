// Whole reports for rows that are centred, or that line up, next to a header or a sidebar.
import server/scenarios
import ./commands { expect_refusal, expect_report }

test "an advert that's centred under a header is centred on the screen" with scenarios {
  source = """
    layout desktop 1024 gap=16 margin=24
    +~~~~~~~~~~~~~~~~~~~~~~~~~~~~~~~~~~~~+ +--------+
    | masthead                           | | search |
    | h=72                               | | w=200  |
    |                                    | | h=72   |
    +~~~~~~~~~~~~~~~~~~~~~~~~~~~~~~~~~~~~+ +--------+
                 +---------------------+
                 | advert w=970 h=250  |
                 +---------------------+
    """
  expected = """
    reading order
      1. masthead
      2. search
      3. advert

    layout desktop 1024 gap=16 margin=24
      column w>=970 h=338
        row w>=217 h=72
          box masthead w>=1 h=72
          box search w=200 h=72
        row w=970 h=250
          blank share=13
          box advert w=970 h=250
          blank share=13

    screen 1024 x 386 (desktop)
      box         x    y  width  height
      masthead   24   24    760      72
      search    800   24    200      72
      advert     27  112    970     250
      row at 24,24: masthead 760 + gap 16 + search 200 = 976
      row at 24,112: blank 3 + advert 970 + blank 3 = 976

    screen 1920 x 386 (desktop)
      box          x    y  width  height
      masthead    24   24   1656      72
      search    1696   24    200      72
      advert     475  112    970     250
      row at 24,24: masthead 1656 + gap 16 + search 200 = 1872
      row at 24,112: blank 451 + advert 970 + blank 451 = 1872

    """
  expect_report(source, "--width 1024 --width 1920", expected)
}

test "an advert that's centred above a header has to be read before it" with scenarios {
  source = """
    layout phone 320
    +~~~~~~~~~~~~~+
    | logo h=40   |
    +~~~~~~~~~~~~~+
    +~~~~~~~~~~~~~+
    | advert h=50 |
    +~~~~~~~~~~~~~+
    +~~~~~~~~~~~~~+
    | nav h=40    |
    +~~~~~~~~~~~~~+
    layout desktop 1000 gap=16
                 +---------------------+
                 | advert w=728 h=90   |
                 +---------------------+
    +--------+ +~~~~~~~~~~~~~~~~~~~~~~~~~~~~~~~~~~~~+
    | logo   | | nav                                |
    | w=160  | | h=72                               |
    | h=72   | |                                    |
    +--------+ +~~~~~~~~~~~~~~~~~~~~~~~~~~~~~~~~~~~~+
    """
  expected = """
    stdin:2: the layouts contradict each other on the reading order of logo, advert
      phone has logo above advert (line 2)
      desktop has advert above logo (line 12)
    """
  expect_refusal(source, expected)
}

test "a row is centred if its blanks differ by one character, but not by two" with scenarios {
  source = """
    layout one-apart 1000 gap=10
    +~~~~~~~~~~~~~~~~~~~~~~~~~~~~~~~~~~~~+ +--------+
    | lead                               | | side   |
    | h=100                              | | w=200  |
    |                                    | | h=150  |
    +~~~~~~~~~~~~~~~~~~~~~~~~~~~~~~~~~~~~+ +--------+
                +----------------------+
                | advert w=500 h=90    |
                +----------------------+
    layout two-apart 1100 gap=10
    +~~~~~~~~~~~~~~~~~~~~~~~~~~~~~~~~~~~~+ +--------+
    | lead                               | | side   |
    | h=100                              | | w=200  |
    |                                    | | h=150  |
    +~~~~~~~~~~~~~~~~~~~~~~~~~~~~~~~~~~~~+ +--------+
               +-----------------------+
               | advert w=500 h=90     |
               +-----------------------+
    """
  expected = """
    reading order
      1. lead
      2. side
      3. advert

    layout one-apart 1000 gap=10 margin=0
      column w>=500 h=250
        row w>=211 h=150
          box lead w>=1 h=100
          box side w=200 h=150
        row w=500 h=90
          blank share=12
          box advert w=500 h=90
          blank share=13

    layout two-apart 1100 gap=10 margin=0
      row w>=710 h=200
        column w>=500 h=200
          box lead w>=1 h=100
          row w=500 h=90
            blank
            box advert w=500 h=90
        column w=200 h=150
          box side w=200 h=150

    screen 1000 x 250 (one-apart)
      box       x    y  width  height
      lead      0    0    790     100
      side    800    0    200     150
      advert  240  160    500      90
      row at 0,0: lead 790 + gap 10 + side 200 = 1000
      row at 0,160: blank 240 + advert 500 + blank 260 = 1000

    screen 1100 x 200 (two-apart)
      box       x    y  width  height
      lead      0    0    890     100
      side    900    0    200     150
      advert  390  110    500      90
      row at 0,0: group 890 + gap 10 + group 200 = 1100
      row at 0,110: blank 390 + advert 500 = 890

    """
  expect_report(source, "--width 1000 --width 1100", expected)
}

test "a story lines up if it's drawn two characters in, but not three" with scenarios {
  source = """
    layout two-in 1000 gap=10
    +--------+ +~~~~~~~~~~~~~~~~~~~~~~~~~+ +--------+
    | menu   | | lead                    | | side   |
    | w=160  | | h=100                   | | w=300  |
    | h=150  | |                         | | h=150  |
    +--------+ +~~~~~~~~~~~~~~~~~~~~~~~~~+ +--------+
                 +~~~~~~~~~~~~~~~~~~~~~+
                 | world h=90          |
                 +~~~~~~~~~~~~~~~~~~~~~+
    layout three-in 1090 gap=10
    +--------+ +~~~~~~~~~~~~~~~~~~~~~~~~~+ +--------+
    | menu   | | lead                    | | side   |
    | w=160  | | h=100                   | | w=300  |
    | h=150  | |                         | | h=150  |
    +--------+ +~~~~~~~~~~~~~~~~~~~~~~~~~+ +--------+
                  +~~~~~~~~~~~~~~~~~~~+
                  | world h=90        |
                  +~~~~~~~~~~~~~~~~~~~+
    """
  expected = """
    reading order
      1. menu
      2. lead
      3. side
      4. world

    layout two-in 1000 gap=10 margin=0
      row w>=481 h=200
        column w=160 h=150
          box menu w=160 h=150
        column w>=1 h=200
          box lead w>=1 h=100
          box world w>=1 h=90
        column w=300 h=150
          box side w=300 h=150

    layout three-in 1090 gap=10 margin=0
      column w>=481 h=250
        row w>=481 h=150
          box menu w=160 h=150
          box lead w>=1 h=100
          box side w=300 h=150
        row w>=1 h=90
          blank share=14
          box world w>=1 h=90 share=22
          blank share=14

    screen 1000 x 200 (two-in)
      box      x    y  width  height
      menu     0    0    160     150
      lead   170    0    520     100
      side   700    0    300     150
      world  170  110    520      90
      row at 0,0: group 160 + gap 10 + group 520 + gap 10 + group 300 = 1000

    screen 1090 x 250 (three-in)
      box      x    y  width  height
      menu     0    0    160     150
      lead   170    0    610     100
      side   790    0    300     150
      world  308  160    474      90
      row at 0,0: menu 160 + gap 10 + lead 610 + gap 10 + side 300 = 1090
      row at 0,160: blank 308 + world 474 + blank 308 = 1090

    """
  expect_report(source, "--width 1000 --width 1090", expected)
}

test "an advert that's centred among the stories stays in their column" with scenarios {
  source = """
    layout desktop 1100 gap=16
    +~~~~~~~~~~~~~~~~~~~~~~~~~~~~~~~+ +---------+
    | lead                          | | weather |
    | h=400                         | | w=300   |
    |                               | | h=140   |
    +~~~~~~~~~~~~~~~~~~~~~~~~~~~~~~~+ +---------+
         +---------------------+
         | advert w=728 h=90   |
         +---------------------+
    +~~~~~~~~~~~~~~~~~~~~~~~~~~~~~~~+
    | world h=200                   |
    +~~~~~~~~~~~~~~~~~~~~~~~~~~~~~~~+
    """
  expected = """
    reading order
      1. lead
      2. weather
      3. advert
      4. world

    layout desktop 1100 gap=16 margin=0
      row w>=1044 h=722
        column w>=728 h=722
          box lead w>=1 h=400
          row w=728 h=90
            blank share=5
            box advert w=728 h=90
            blank share=5
          box world w>=1 h=200
        column w=300 h=140
          box weather w=300 h=140

    screen 1200 x 722 (desktop)
      box        x    y  width  height
      lead       0    0    884     400
      weather  900    0    300     140
      advert    78  416    728      90
      world      0  522    884     200
      row at 0,0: group 884 + gap 16 + group 300 = 1200
      row at 0,416: blank 78 + advert 728 + blank 78 = 884

    """
  expect_report(source, "--width 1200", expected)
}
