{"last_opened":"friend-664a3311b67728064b7f079b607182da","sheets":{"friend-90901ac1e312b35abc9f70260e258197":{"rows":[[{"left":"open","parcel":1},{"left":"tie","parcel":1},{"left":"tie","parcel":1},{"left":"joint","parcel":2},{"left":"tie","parcel":2},{"left":"tie","parcel":2},{"left":"tie","parcel":2}],[{"left":"open","parcel":0},{"left":"open"},{"left":"open","parcel":1},{"left":"tie","parcel":1},{"left":"tie","parcel":1},{"left":"open"},{"left":"open","parcel":2}],[{"left":"open","parcel":0},{"left":"tie","parcel":0},{"left":"tie","parcel":0},{"left":"tie","parcel":0},{"left":"joint","parcel":1},{"left":"open"},{"left":"open","parcel":2}]]},"friend-664a3311b67728064b7f079b607182da":{"rows":[[{"left":"open"},{"left":"open"},{"left":"open"},{"left":"open"},{"left":"open"},{"left":"open"},{"left":"open"}],[{"left":"open","parcel":0},{"left":"open"},{"left":"open"},{"left":"open"},{"left":"open"},{"left":"open"},{"left":"open"}],[{"left":"open","parcel":0},{"left":"open"},{"left":"open"},{"left":"open"},{"left":"open","parcel":1},{"left":"open"},{"left":"open","parcel":2}]]}},"built":["friend-90901ac1e312b35abc9f70260e258197"],"gifts":{"friend-90901ac1e312b35abc9f70260e258197":{"words":{"name":"Zoë's Kiosk","sender":"美咲","message":"Tea at 4, \"sharp\" & <b>100%</b> [yours] #1? 🧱"},"facade":{"width":7,"height":3,"roof":"gable","openings":[{"is_door":false,"top":1,"left":1,"bottom":2,"right":2},{"is_door":true,"top":1,"left":5,"bottom":3,"right":6}]},"slips":[{"stamp":{"row":2,"column":0},"stamped":4,"others":[1]},{"stamp":{"row":2,"column":4},"stamped":1,"others":[3,3]},{"stamp":{"row":2,"column":6},"stamped":1,"others":[4,1]}]},"friend-664a3311b67728064b7f079b607182da":{"words":{"name":"Kiosk 1","sender":"Ann","message":"Enjoy"},"facade":{"width":7,"height":3,"roof":"gable","openings":[{"is_door":false,"top":1,"left":1,"bottom":2,"right":2},{"is_door":true,"top":1,"left":5,"bottom":3,"right":6}]},"slips":[{"stamp":{"row":2,"column":0},"stamped":4,"others":[1]},{"stamp":{"row":2,"column":4},"stamped":1,"others":[3,3]},{"stamp":{"row":2,"column":6},"stamped":1,"others":[4,1]}]}}}