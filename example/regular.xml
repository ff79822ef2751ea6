<?xml version="1.0" encoding="UTF-8"?>
<tv>
  <channel id="one.north.example"><display-name>North One</display-name></channel>
  <channel id="two.north.example"><display-name>North Two</display-name></channel>
  <channel id="metro.example"><display-name>Metro</display-name></channel>
  <programme start="20270519180000 -0400" stop="20270519183000 -0400" channel="one.north.example">
    <title lang="en">Sports Desk</title>
  </programme>
  <programme start="20270519183000 -0400" stop="20270519200000 -0400" channel="one.north.example">
    <title lang="en">Classic Matches</title>
  </programme>
  <programme start="20270519200000 -0400" stop="20270519223000 -0400" channel="one.north.example">
    <title lang="en">Track Cycling</title>
  </programme>
  <programme start="20270519200000 -0400" stop="20270519223000 -0400" channel="two.north.example">
    <title lang="en">Darts Masters</title>
  </programme>
  <programme start="20270521180000 -0400" stop="20270521190000 -0400" channel="metro.example">
    <title lang="en">Metro News</title>
  </programme>
  <programme start="20270521190000 -0400" stop="20270521213000 -0400" channel="metro.example">
    <title lang="en">Friday Film</title>
  </programme>
</tv>
