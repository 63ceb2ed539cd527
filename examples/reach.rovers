# How long should the arm to Long bogie's middle wheel be? As drawn, it's 213 mm.

design Long bogie
  body     -190,215 190,215 230,255 230,315 -230,315 -230,255
  wheel    rear   at -330 radius 62
  wheel    middle at  -10 radius 62
  wheel    front  at  330 radius 62
  beam     bogie  at 160,190 joins middle front travel 45
  chassis  rocker at -20,250 joins rear bogie
  vary     middle from 120 to 280 by 40
