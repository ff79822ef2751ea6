<?xml version="1.0" encoding="UTF-8"?>
<tv>
  <programme start="20270519183000 -0400" stop="20270519190000 -0400" channel="one.north.example">
    <title lang="en">East Pregame</title>
    <episode-num system="playoff-pregame">east/4</episode-num>
  </programme>
  <programme start="20270519190000 -0400" stop="20270519213000 -0400" channel="one.north.example">
    <title lang="en">Hawks at Owls</title>
    <episode-num system="playoff-game">east/4</episode-num>
  </programme>
  <programme start="20270519200000 -0400" stop="20270519223000 -0400" channel="one.north.example">
    <title lang="en">Bears at Wolves</title>
    <episode-num system="playoff-game">west/4</episode-num>
  </programme>
  <programme start="20270521190000 -0400" stop="20270521213000 -0400" channel="metro.example">
    <title lang="en">Wolves at Bears</title>
    <episode-num system="playoff-game">west/5</episode-num>
  </programme>
</tv>
