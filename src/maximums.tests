// Whole reports and messages for the maximums of boxes and of pages.
import server/scenarios
import ./commands { expect_refusal, expect_report }

test "a second max is refused" with scenarios {
  source = """
    layout phone 320 max=400 max=500
    +~~~~~~~~~~~~+
    | lead h=240 |
    +~~~~~~~~~~~~+
    """
  expect_refusal(source, "stdin:1: a layout can have only one max")
}

test "a box is held at a bound only if the row's final rate would take it past" with scenarios {
  source = """
    layout tablet 700 gap=10
    +~~~~~~~~~~~~+ +~~~~~~~~~~~~+ +~~~~~~~~~~~~+
    | live h=90  | | lead h=90  | | sport h=90 |
    | w<=100     | | w>=350     | |            |
    +~~~~~~~~~~~~+ +~~~~~~~~~~~~+ +~~~~~~~~~~~~+
    """
  expected = """
    reading order
      1. live
      2. lead
      3. sport

    layout tablet 700 gap=10 margin=0
      row w>=372 h=90
        box live w>=1 w<=100 h=90 share=15
        box lead w>=350 h=90 share=15
        box sport w>=1 h=90 share=15

    screen 700 x 90 (tablet)
      box      x  y  width  height
      live     0  0    100      90
      lead   110  0    350      90
      sport  470  0    230      90
      row at 0,0: live 100 + gap 10 + lead 350 + gap 10 + sport 230 = 700

    screen 901 x 90 (tablet)
      box      x  y  width  height
      live     0  0    100      90
      lead   110  0    390      90
      sport  510  0    391      90
      row at 0,0: live 100 + gap 10 + lead 390 + gap 10 + sport 391 = 901

    """
  expect_report(source, "--width 700 --width 901", expected)
}

test "a row with a maximum ends with a blank, and a narrow box sits at the left" with scenarios {
  source = """
    layout desktop 800 gap=20 margin=10
    +~~~~~~~~~~~~~~~~~~~~~~~~~+ +~~~~~~~~~~~~+
    | video w<=640 h=16:9     | : rail       :
    +~~~~~~~~~~~~~~~~~~~~~~~~~+ : w>=300     :
    +~~~~~~~~~~~+ +~~~~~~~~~~~+ : w<=360     :
    | a w<=250  | | b w<=250  | : h>=100     :
    | h=100     | | h=100     | :            :
    +~~~~~~~~~~~+ +~~~~~~~~~~~+ +~~~~~~~~~~~~+
    +~~~~~~~~~~~~~~~~~~~~~~~~~~~~~~~~~~~~~~~~+
    | footer w<=900 h=50                     |
    +~~~~~~~~~~~~~~~~~~~~~~~~~~~~~~~~~~~~~~~~+
    """
  expected = """
    reading order
      1. video
      2. a
      3. b
      4. rail
      5. footer

    layout desktop 800 gap=20 margin=10
      column w>=342 w<=1020 h>=auto
        row w>=342 w<=1020 h>=auto
          column w>=22 w<=640 h=auto share=28
            box video w>=1 w<=640 h=16:9
            row w>=22 w<=520 h=100
              box a w>=1 w<=250 h=100 share=14
              box b w>=1 w<=250 h=100 share=14
          box rail w>=300 w<=360 h>=100 share=15
        box footer w>=1 w<=900 h=50

    screen 800 x 469 (desktop)
      box       x    y  width  height
      video    10   10    460     259
      a        10  289    220     100
      b       250  289    220     100
      rail    490   10    300     379
      footer   10  409    780      50
      row at 10,10: group 460 + gap 20 + rail 300 + blank 0 = 780
      row at 10,289: a 220 + gap 20 + b 220 + blank 0 = 460

    screen 1400 x 570 (desktop)
      box       x    y  width  height
      video    10   10    640     360
      a        10  390    250     100
      b       280  390    250     100
      rail    670   10    360     480
      footer   10  510    900      50
      row at 10,10: group 640 + gap 20 + rail 360 + blank 360 = 1380
      row at 10,390: a 250 + gap 20 + b 250 + blank 120 = 640

    """
  expect_report(source, "--width 800 --width 1400", expected)
}

test "a centred box with a maximum stays centred, on a page with one" with scenarios {
  source = """
    layout desktop 600 gap=10 max=1201
    +~~~~~~~~~~~~~~~~~~~~~~~~~~~~~~~~+
    | masthead h=60                  |
    +~~~~~~~~~~~~~~~~~~~~~~~~~~~~~~~~+
         +~~~~~~~~~~~~~~~~~~~~~~+
         | player w<=640 h=16:9 |
         +~~~~~~~~~~~~~~~~~~~~~~+
    """
  expected = """
    reading order
      1. masthead
      2. player

    layout desktop 600 gap=10 margin=0 max=1201
      column w>=1 h=auto
        box masthead w>=1 h=60
        row w>=1 h=auto
          blank share=5
          box player w>=1 w<=640 h=16:9 share=25
          blank share=5

    screen 600 x 310 (desktop)
      box        x   y  width  height
      masthead   0   0    600      60
      player    87  70    425     240
      row at 0,70: blank 87 + player 425 + blank 88 = 600

    screen 1920 x 430 (desktop)
      box         x   y  width  height
      masthead  360   0   1201      60
      player    640  70    640     360
      row at 360,70: blank 280 + player 640 + blank 281 = 1201

    """
  expect_report(source, "--width 600 --width 1920", expected)
}

test "a maximum under a box's minimum is refused, by the box's name" with scenarios {
  source = """
    layout phone 320
    +~~~~~~~~~~~~~~~~~~~~~~~~~~~+
    | lead w>=300 w<=200 h=16:9 |
    +~~~~~~~~~~~~~~~~~~~~~~~~~~~+
    """
  expect_refusal(source, "stdin:2: lead has w<=200, which is under its w>=300")
}

test "a max under its layout's width is refused, at its line" with scenarios {
  source = """
    layout phone 320 max=600
    +~~~~~~~~~~~~~+
    | lead h=16:9 |
    +~~~~~~~~~~~~~+
    layout desktop 1024 max=1000
    +~~~~~~~~~~~~~+
    | lead h=16:9 |
    +~~~~~~~~~~~~~+
    """
  expect_refusal(source, "stdin:5: layout desktop starts at 1024 px, but has max=1000")
}
