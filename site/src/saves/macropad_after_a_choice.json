{"journal":{"stet_version":3,"layout":"macropad","entries":[{"did":["place_controller"]},{"did":["solder_controller"]},{"did":[{"place_diodes":0},{"fit":["diode",{"row":0,"column":0}]},{"fit":["diode",{"row":0,"column":1}]},{"fit":["diode",{"row":0,"column":2}]},{"place_diodes":1},{"fit":["diode",{"row":1,"column":0}]},{"fit":["diode",{"row":1,"column":1}]},{"fit":["diode",{"row":1,"column":2}]},{"place_diodes":2},{"fit":["diode",{"row":2,"column":0}]},{"fit":["diode",{"row":2,"column":1}]},{"fit":["diode",{"row":2,"column":2}]}]},{"marked":[[{"row":0,"column":0},{"row":0,"column":1},{"row":0,"column":2},{"row":1,"column":0},{"row":1,"column":1},{"row":1,"column":2},{"row":2,"column":0},{"row":2,"column":1},{"row":2,"column":2}],"responds"]},{"marked":[[{"row":1,"column":0}],"dead"]},{"marked":[[{"row":1,"column":1}],"dead"]},{"marked":[[{"row":1,"column":2}],"dead"]},"ended_checkpoint",{"cleared":{"pin":{"axis":"row","index":1}}},{"chose":[{"faults":[{"joint":["diode",{"row":1,"column":0}]},{"joint":["diode",{"row":1,"column":1}]},{"joint":["diode",{"row":1,"column":2}]}]},{"gap":["row",{"row":1,"column":0}]}]},{"did":[{"repair":{"joint":["diode",{"row":1,"column":0}]}}]}]}}