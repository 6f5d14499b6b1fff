{
  "wall-by-mail-draft": "{\"facade\":{\"width\":8,\"height\":4,\"roof\":\"gable\",\"openings\":[]},\"pieces\":[],\"stamps\":[]}",
  "wall-by-mail-notes": "{\"arrivals\":[\"friend-2827e3ec52cb036954ddd8e81cc583b6\",\"friend-2b73921a2cf59d639649c0d9faf97d6b\"],\"built\":[],\"told\":[]}",
  "wall-by-mail-opened": "\"friend-2b73921a2cf59d639649c0d9faf97d6b\"",
  "wall-by-mail/friend-2827e3ec52cb036954ddd8e81cc583b6": "{\"last_opened\":\"\",\"sheets\":{\"friend-2827e3ec52cb036954ddd8e81cc583b6\":{\"rows\":[[{\"left\":\"open\"},{\"left\":\"open\"},{\"left\":\"open\"},{\"left\":\"open\"},{\"left\":\"open\"},{\"left\":\"open\"},{\"left\":\"open\"}],[{\"left\":\"open\"},{\"left\":\"open\"},{\"left\":\"open\"},{\"left\":\"open\"},{\"left\":\"open\"},{\"left\":\"open\"},{\"left\":\"open\"}],[{\"left\":\"open\",\"parcel\":0},{\"left\":\"open\"},{\"left\":\"open\"},{\"left\":\"open\"},{\"left\":\"open\",\"parcel\":1},{\"left\":\"open\"},{\"left\":\"open\",\"parcel\":2}]]}},\"built\":[],\"gifts\":{\"friend-2827e3ec52cb036954ddd8e81cc583b6\":{\"words\":{\"name\":\"Kiosk 5\",\"sender\":\"Ann\",\"message\":\"Enjoy\"},\"facade\":{\"width\":7,\"height\":3,\"roof\":\"gable\",\"openings\":[{\"is_door\":false,\"top\":1,\"left\":1,\"bottom\":2,\"right\":2},{\"is_door\":true,\"top\":1,\"left\":5,\"bottom\":3,\"right\":6}]},\"slips\":[{\"stamp\":{\"row\":2,\"column\":0},\"stamped\":4,\"others\":[1]},{\"stamp\":{\"row\":2,\"column\":4},\"stamped\":1,\"others\":[3,3]},{\"stamp\":{\"row\":2,\"column\":6},\"stamped\":1,\"others\":[4,1]}]}}}",
  "wall-by-mail/friend-2b73921a2cf59d639649c0d9faf97d6b": "{\"last_opened\":\"\",\"sheets\":{\"friend-2b73921a2cf59d639649c0d9faf97d6b\":{\"rows\":[[{\"left\":\"open\"},{\"left\":\"open\"},{\"left\":\"open\"},{\"left\":\"open\"},{\"left\":\"open\"},{\"left\":\"open\"},{\"left\":\"open\"}],[{\"left\":\"open\",\"parcel\":0},{\"left\":\"open\"},{\"left\":\"open\"},{\"left\":\"open\"},{\"left\":\"open\"},{\"left\":\"open\"},{\"left\":\"open\"}],[{\"left\":\"open\",\"parcel\":0},{\"left\":\"open\"},{\"left\":\"open\"},{\"left\":\"open\"},{\"left\":\"open\",\"parcel\":1},{\"left\":\"open\"},{\"left\":\"open\",\"parcel\":2}]]}},\"built\":[],\"gifts\":{\"friend-2b73921a2cf59d639649c0d9faf97d6b\":{\"words\":{\"name\":\"Kiosk 2\",\"sender\":\"Ann\",\"message\":\"Enjoy\"},\"facade\":{\"width\":7,\"height\":3,\"roof\":\"gable\",\"openings\":[{\"is_door\":false,\"top\":1,\"left\":1,\"bottom\":2,\"right\":2},{\"is_door\":true,\"top\":1,\"left\":5,\"bottom\":3,\"right\":6}]},\"slips\":[{\"stamp\":{\"row\":2,\"column\":0},\"stamped\":4,\"others\":[1]},{\"stamp\":{\"row\":2,\"column\":4},\"stamped\":1,\"others\":[3,3]},{\"stamp\":{\"row\":2,\"column\":6},\"stamped\":1,\"others\":[4,1]}]}}}",
  "wall-by-mail/shed": "{\"last_opened\":\"\",\"sheets\":{\"shed\":{\"rows\":[[{\"left\":\"open\"},{\"left\":\"open\"},{\"left\":\"open\",\"parcel\":0},{\"left\":\"open\"},{\"left\":\"open\"},{\"left\":\"open\"}],[{\"left\":\"open\",\"parcel\":1},{\"left\":\"tie\",\"parcel\":1},{\"left\":\"tie\",\"parcel\":1},{\"left\":\"joint\"},{\"left\":\"open\"},{\"left\":\"open\"}],[{\"left\":\"open\"},{\"left\":\"open\"},{\"left\":\"open\"},{\"left\":\"open\"},{\"left\":\"open\"},{\"left\":\"open\"}],[{\"left\":\"open\"},{\"left\":\"open\"},{\"left\":\"open\"},{\"left\":\"open\"},{\"left\":\"open\",\"parcel\":2},{\"left\":\"open\"}]]}},\"built\":[],\"gifts\":{}}"
}