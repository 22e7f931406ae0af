{"waiting":{},"matches":[[1,{"id":1,"parties":{"caller":{"profile":{"name":"ann","role":{"caller":30},"languages":["asl"],"specialties":[],"exclusions":[],"answer_within":30},"waiter":"d18811b1fb24abffa20c04fee6db2d83","place":1,"since":"2027-01-08T01:22:56.966203Z","declined":[]},"interpreters":[{"profile":{"name":"bob","role":"interpreter","languages":["asl"],"specialties":[],"exclusions":[],"answer_within":30},"waiter":"77a82b695b7c78d1c06bb7a2a5218e90","place":2,"since":"2027-01-08T01:22:57.467208Z","declined":[]}]},"confirmed":["ann","bob"],"started":"2027-01-08T01:22:57.474127Z"}]],"kept_places":{},"finished":[],"last_place":2,"last_id":1}