{"waiting":{},"matches":[[1,{"id":1,"parties":{"caller":{"profile":{"name":"ann","role":{"caller":30},"languages":["asl"],"specialties":[],"exclusions":["jose"],"answer_within":30},"waiter":"4590dd8eeb13a5ee0a04ab6c5e547d80","place":1,"since":"2027-01-08T00:27:13.243361Z","declined":[]},"interpreters":[{"profile":{"name":"josé","role":"interpreter","languages":["asl"],"specialties":[],"exclusions":[],"answer_within":30},"waiter":"d8a7316a1ae19a07548cfae5d495b7e6","place":2,"since":"2027-01-08T00:27:13.544656Z","declined":[]}]},"confirmed":["josé","ann"],"started":"2027-01-08T00:27:13.556045Z"}],[2,{"id":2,"parties":{"caller":{"profile":{"name":"a;b","role":{"caller":30},"languages":["asl"],"specialties":[],"exclusions":[],"answer_within":30},"waiter":"6da000f7159c875619b592c385dbb15f","place":3,"since":"2027-01-08T00:27:13.584156Z","declined":[]},"interpreters":[{"profile":{"name":"bob","role":"interpreter","languages":["asl"],"specialties":[],"exclusions":[],"answer_within":30},"waiter":"8dc97cd2d7a4a0adc40f323e8f54927c","place":4,"since":"2027-01-08T00:27:13.888025Z","declined":[]}]},"confirmed":["bob","a;b"],"started":"2027-01-08T00:27:13.900219Z"}]],"kept_places":{},"finished":[],"last_place":4,"last_id":2}