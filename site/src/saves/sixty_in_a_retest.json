{"journal":{"stet_version":2,"layout":"sixty","entries":[{"did":["place_controller"]},{"did":["solder_controller"]},{"did":[{"place_diodes":0},{"fit":["diode",{"row":0,"column":0}]},{"fit":["diode",{"row":0,"column":1}]},{"fit":["diode",{"row":0,"column":2}]},{"fit":["diode",{"row":0,"column":3}]},{"fit":["diode",{"row":0,"column":4}]},{"fit":["diode",{"row":0,"column":5}]},{"fit":["diode",{"row":0,"column":6}]},{"fit":["diode",{"row":0,"column":7}]},{"fit":["diode",{"row":0,"column":8}]},{"fit":["diode",{"row":0,"column":9}]},{"fit":["diode",{"row":0,"column":10}]},{"fit":["diode",{"row":0,"column":11}]},{"fit":["diode",{"row":0,"column":12}]},{"fit":["diode",{"row":0,"column":13}]},{"place_diodes":1},{"fit":["diode",{"row":1,"column":0}]},{"fit":["diode",{"row":1,"column":1}]},{"fit":["diode",{"row":1,"column":2}]},{"fit":["diode",{"row":1,"column":3}]},{"fit":["diode",{"row":1,"column":4}]},{"fit":["diode",{"row":1,"column":5}]},{"fit":["diode",{"row":1,"column":6}]},{"fit":["diode",{"row":1,"column":7}]},{"fit":["diode",{"row":1,"column":8}]},{"fit":["diode",{"row":1,"column":9}]},{"fit":["diode",{"row":1,"column":10}]},{"fit":["diode",{"row":1,"column":11}]},{"fit":["diode",{"row":1,"column":12}]},{"fit":["diode",{"row":1,"column":13}]},{"place_diodes":2},{"fit":["diode",{"row":2,"column":0}]},{"fit":["diode",{"row":2,"column":1}]},{"fit":["diode",{"row":2,"column":2}]},{"fit":["diode",{"row":2,"column":3}]},{"fit":["diode",{"row":2,"column":4}]},{"fit":["diode",{"row":2,"column":5}]},{"fit":["diode",{"row":2,"column":6}]},{"fit":["diode",{"row":2,"column":7}]},{"fit":["diode",{"row":2,"column":8}]},{"fit":["diode",{"row":2,"column":9}]},{"fit":["diode",{"row":2,"column":10}]},{"fit":["diode",{"row":2,"column":11}]},{"fit":["diode",{"row":2,"column":13}]},{"place_diodes":3},{"fit":["diode",{"row":3,"column":0}]},{"fit":["diode",{"row":3,"column":1}]},{"fit":["diode",{"row":3,"column":2}]},{"fit":["diode",{"row":3,"column":3}]},{"fit":["diode",{"row":3,"column":4}]},{"fit":["diode",{"row":3,"column":5}]},{"fit":["diode",{"row":3,"column":6}]},{"fit":["diode",{"row":3,"column":7}]},{"fit":["diode",{"row":3,"column":8}]},{"fit":["diode",{"row":3,"column":9}]},{"fit":["diode",{"row":3,"column":10}]},{"fit":["diode",{"row":3,"column":13}]},{"place_diodes":4},{"fit":["diode",{"row":4,"column":0}]},{"fit":["diode",{"row":4,"column":1}]},{"fit":["diode",{"row":4,"column":2}]},{"fit":["diode",{"row":4,"column":5}]},{"fit":["diode",{"row":4,"column":9}]},{"fit":["diode",{"row":4,"column":10}]},{"fit":["diode",{"row":4,"column":11}]},{"fit":["diode",{"row":4,"column":13}]}]},{"marked":[[{"row":0,"column":0},{"row":0,"column":1},{"row":0,"column":2},{"row":0,"column":3},{"row":0,"column":4},{"row":0,"column":5},{"row":0,"column":6},{"row":0,"column":7},{"row":0,"column":8},{"row":0,"column":9},{"row":0,"column":10},{"row":0,"column":11},{"row":0,"column":12},{"row":0,"column":13},{"row":1,"column":0},{"row":1,"column":1},{"row":1,"column":2},{"row":1,"column":3},{"row":1,"column":4},{"row":1,"column":5},{"row":1,"column":6},{"row":1,"column":7},{"row":1,"column":8},{"row":1,"column":9},{"row":1,"column":10},{"row":1,"column":11},{"row":1,"column":12},{"row":1,"column":13},{"row":2,"column":0},{"row":2,"column":1},{"row":2,"column":2},{"row":2,"column":3},{"row":2,"column":4},{"row":2,"column":5},{"row":2,"column":6},{"row":2,"column":7},{"row":2,"column":8},{"row":2,"column":9},{"row":2,"column":10},{"row":2,"column":11},{"row":2,"column":13},{"row":3,"column":0},{"row":3,"column":1},{"row":3,"column":2},{"row":3,"column":3},{"row":3,"column":4},{"row":3,"column":5},{"row":3,"column":6},{"row":3,"column":7},{"row":3,"column":8},{"row":3,"column":9},{"row":3,"column":10},{"row":3,"column":13},{"row":4,"column":0},{"row":4,"column":1},{"row":4,"column":2},{"row":4,"column":5},{"row":4,"column":9},{"row":4,"column":10},{"row":4,"column":11},{"row":4,"column":13}],"responds"]},{"marked":[[{"row":2,"column":4}],"dead"]},"ended_checkpoint",{"did":[{"repair":{"joint":["diode",{"row":2,"column":4}]}}]},{"marked":[[{"row":2,"column":4}],"dead"]}]}}
