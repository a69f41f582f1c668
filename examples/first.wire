optional advert    # Every other box has to be in every layout.

layout phone 320 gap=8
+~~~~~~~~~~~~~~+
| lead h=240   |
+~~~~~~~~~~~~~~+
+~~~~~~~~~~~~~~+
| weather h=64 |
+~~~~~~~~~~~~~~+

layout desktop 900 gap=16 margin=20
+~~~~~~~~~~~~+ +-------------+
| lead h=400 | : weather     :
| w>=480     | : w=300 h>=80 :
+~~~~~~~~~~~~+ +-------------+
    +--------------------+
    | advert w=728 h=90  |
    +--------------------+
