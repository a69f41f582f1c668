# A broadcaster's homepage. The phone weaves the desktop's sidebar in among the stories.
required masthead lead
optional search advert

layout phone 320 gap=8 margin=8
+~~~~~~~~~~~~~~~~~~~+
| masthead h=56     |
+~~~~~~~~~~~~~~~~~~~+
+~~~~~~~~~~~~~~~~~~~+
| lead w>=240       |
| h=16:9+96         |
+~~~~~~~~~~~~~~~~~~~+
+~~~~~~~~~~~~~~~~~~~+
| weather h=64      |
+~~~~~~~~~~~~~~~~~~~+
+~~~~~~~~+ +~~~~~~~~+
| world  | | sport  |
| h=1:1  | | h=1:1  |
+~~~~~~~~+ +~~~~~~~~+
+~~~~~~~~~~~~~~~~~~~+
| most-read h=200   |
+~~~~~~~~~~~~~~~~~~~+

layout tablet 768 gap=12 margin=16
+~~~~~~~~~~~~~~~~~~~~~~~~~~~~~~~~~~~~~~~+
| masthead h=64                         |
+~~~~~~~~~~~~~~~~~~~~~~~~~~~~~~~~~~~~~~~+
+~~~~~~~~~~~~~~~~~~~~~~~~~+ +~~~~~~~~~~~+
| lead                    | : weather   :
| h=16:9+96               | : h>=120    :
|                         | : w<=280    :
+~~~~~~~~~~~~~~~~~~~~~~~~~+ +~~~~~~~~~~~+
+~~~~~~~~~~~+ +~~~~~~~~~~~+ +~~~~~~~~~~~+
| world     | | sport     | | most-read |
| h=16:9+64 | | h=16:9+64 | | h=200     |
|           | |           | | w<=280    |
+~~~~~~~~~~~+ +~~~~~~~~~~~+ +~~~~~~~~~~~+
      +---------------------------+
      | advert w=728 h=90         |
      +---------------------------+

layout desktop 1024 gap=16 margin=24 max=1280
+~~~~~~~~~~~~~~~~~~~~~~~~~~~~~~~~~~~~~~~~~~~+ +-------------+
| masthead                                  | | search      |
| h=72                                      | | w=200 h=72  |
+~~~~~~~~~~~~~~~~~~~~~~~~~~~~~~~~~~~~~~~~~~~+ +-------------+
+~~~~~~~~~~~~~~~~~~~~~~~~~~~~~~~~~~~~~~~+ +-----------------+
| lead                                  | | weather         |
| h=16:9+96 w>=480                      | | w=300 h=140     |
|                                       | +-----------------+
|                                       | +-----------------+
+~~~~~~~~~~~~~~~~~~~~~~~~~~~~~~~~~~~~~~~+ : most-read       :
+~~~~~~~~~~~~~~~~~~+ +~~~~~~~~~~~~~~~~~~+ : w=300 h>=240    :
| world h=16:9+64  | | sport h=16:9+64  | :                 :
+~~~~~~~~~~~~~~~~~~+ +~~~~~~~~~~~~~~~~~~+ +-----------------+
          +---------------------------------------+
          | advert w=970 h=250                    |
          +---------------------------------------+
