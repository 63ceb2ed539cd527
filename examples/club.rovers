# Four ways to hang the same body. Lengths are in millimeters and angles in degrees. Each rover is
# drawn on level ground (y = 0), facing right.

design Long bogie
  body     -190,215 190,215 230,255 230,315 -230,315 -230,255
  wheel    rear   at -330 radius 62
  wheel    middle at  -10 radius 62
  wheel    front  at  330 radius 62
  beam     bogie  at 160,190 joins middle front travel 45
  chassis  rocker at -20,250 joins rear bogie

design Stiff bogie
  body     -190,215 190,215 230,255 230,315 -230,315 -230,255
  wheel    rear   at -330 radius 62
  wheel    middle at  130 radius 62
  wheel    front  at  330 radius 62
  beam     bogie  at 230,160 joins middle front travel 30
  chassis  rocker at 20,250 joins rear bogie

design Low rider
  body     -190,115 190,115 230,155 230,215 -230,215 -230,155
  wheel    rear   at -330 radius 62
  wheel    middle at  -10 radius 62
  wheel    front  at  330 radius 62
  beam     bogie  at 160,130 joins middle front travel 45
  chassis  rocker at -20,160 joins rear bogie

design Twin bogies
  body     -190,215 190,215 230,255 230,315 -230,315 -230,255
  wheel    first  at -390 radius 55
  wheel    second at -120 radius 55
  wheel    third  at  120 radius 55
  wheel    fourth at  390 radius 55
  beam     rear   at -255,175 joins first second travel 55
  beam     front  at  255,175 joins third fourth travel 55
  chassis  rocker at 0,250 joins rear front
