{"last_opened":"tollhouse","sheets":{"shed":{"rows":[[{"left":"open"},{"left":"open"},{"left":"open","parcel":0},{"left":"open"},{"left":"open"},{"left":"open"}],[{"left":"open","parcel":1},{"left":"open"},{"left":"open"},{"left":"open"},{"left":"open"},{"left":"open"}],[{"left":"open"},{"left":"open"},{"left":"open"},{"left":"open"},{"left":"open"},{"left":"open"}],[{"left":"open"},{"left":"open"},{"left":"open"},{"left":"open"},{"left":"open","parcel":2},{"left":"open"}]]},"special":{"rows":[[{"left":"open"},{"left":"open"},{"left":"open"},{"left":"open"},{"left":"open"},{"left":"open"},{"left":"open"},{"left":"open"},{"left":"joint","parcel":0}],[{"left":"open"},{"left":"open","parcel":1},{"left":"open"},{"left":"open","parcel":2},{"left":"open"},{"left":"open"},{"left":"open"},{"left":"open","parcel":3},{"left":"open"}],[{"left":"open"},{"left":"open"},{"left":"open"},{"left":"open"},{"left":"open"},{"left":"open"},{"left":"open"},{"left":"open"},{"left":"open"}],[{"left":"open","parcel":4},{"left":"open"},{"left":"open"},{"left":"open"},{"left":"open"},{"left":"open"},{"left":"open"},{"left":"open"},{"left":"open"}],[{"left":"open"},{"left":"open"},{"left":"open"},{"left":"open"},{"left":"open"},{"left":"open","parcel":5},{"left":"open"},{"left":"open"},{"left":"open"}]]},"tollhouse":{"rows":[[{"left":"open"},{"left":"open","parcel":0},{"left":"open"},{"left":"open"},{"left":"open"},{"left":"open"},{"left":"joint","parcel":1}],[{"left":"open"},{"left":"open"},{"left":"open"},{"left":"open"},{"left":"open"},{"left":"open"},{"left":"open"}],[{"left":"open","parcel":0},{"left":"open"},{"left":"open"},{"left":"open"},{"left":"open"},{"left":"open"},{"left":"open","parcel":3}],[{"left":"open"},{"left":"open"},{"left":"open"},{"left":"joint","parcel":2},{"left":"tie","parcel":2},{"left":"open"},{"left":"open","parcel":3}]]}},"order":{"model":"cottage","slips":[{"stamp":{"row":0,"column":8},"stamped":1,"others":[2]},{"stamp":{"row":1,"column":1},"stamped":2,"others":[2]},{"stamp":{"row":1,"column":3},"stamped":3,"others":[4,3]},{"stamp":{"row":1,"column":7},"stamped":2,"others":[2,2]},{"stamp":{"row":3,"column":0},"stamped":4,"others":[4,2]},{"stamp":{"row":4,"column":5},"stamped":1,"others":[3,2]}]},"built":["shed"],"gifts":{}}