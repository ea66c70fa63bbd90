screen 60 40
pins 8
digit tens tens 5 5 24
spare
digit ones ones 25 5 24
spare
