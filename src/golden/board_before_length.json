{"waiting":{"fay":{"profile":{"name":"fay","role":"interpreter","languages":["asl"],"specialties":[],"exclusions":[],"answer_within":30,"asks":true},"waiter":"09f8710d719bdf5fd1c6aaed4f6663c5","place":5,"since":"2027-01-08T01:59:55.290511Z","declined":[]}},"matches":[[2,{"id":2,"parties":{"caller":{"profile":{"name":"ann","role":{"caller":90},"languages":["asl"],"specialties":[],"exclusions":[],"answer_within":30,"asks":false},"waiter":"6e874304d9850db8fa0c1a919d6921ed","place":1,"since":"2027-01-08T01:59:54.343615Z","declined":[]},"interpreters":[{"profile":{"name":"eve","role":"interpreter","languages":["asl"],"specialties":[],"exclusions":[],"answer_within":30,"asks":false},"waiter":"c722c4b248023f9bbebe3b669cbc31ad","place":4,"since":"2027-01-08T01:59:55.263182Z","declined":[]},{"profile":{"name":"dan","role":"interpreter","languages":["asl"],"specialties":[],"exclusions":[],"answer_within":30,"asks":false},"waiter":"dd75015ec429a34555e76cc536af633f","place":3,"since":"2027-01-08T01:59:54.946880Z","declined":[]}]},"confirmed":["ann","dan","eve"],"started":"2027-01-08T01:59:55.266178Z","handover":{"replaces":1,"leaver":"bob","newcomer":{"profile":{"name":"eve","role":"interpreter","languages":["asl"],"specialties":[],"exclusions":[],"answer_within":30,"asks":false},"waiter":"c722c4b248023f9bbebe3b669cbc31ad","place":4,"since":"2027-01-08T01:59:55.263182Z","declined":[]}}}],[3,{"id":3,"parties":{"caller":{"profile":{"name":"ann","role":{"caller":90},"languages":["asl"],"specialties":[],"exclusions":[],"answer_within":30,"asks":false},"waiter":"6e874304d9850db8fa0c1a919d6921ed","place":1,"since":"2027-01-08T01:59:54.343615Z","declined":[]},"interpreters":[{"profile":{"name":"eve","role":"interpreter","languages":["asl"],"specialties":[],"exclusions":[],"answer_within":30,"asks":false},"waiter":"c722c4b248023f9bbebe3b669cbc31ad","place":4,"since":"2027-01-08T01:59:55.263182Z","declined":[]},{"profile":{"name":"fay","role":"interpreter","languages":["asl"],"specialties":[],"exclusions":[],"answer_within":30,"asks":true},"waiter":"09f8710d719bdf5fd1c6aaed4f6663c5","place":5,"since":"2027-01-08T01:59:55.290511Z","declined":[]}]},"confirmed":["ann","eve"],"handover":{"replaces":2,"leaver":"dan","newcomer":{"profile":{"name":"fay","role":"interpreter","languages":["asl"],"specialties":[],"exclusions":[],"answer_within":30,"asks":true},"waiter":"09f8710d719bdf5fd1c6aaed4f6663c5","place":5,"since":"2027-01-08T01:59:55.290511Z","declined":[]}}}]],"kept_places":{},"reliefs":[[2,{"requests":[{"leaver":"dan","since":"2027-01-08T01:59:55.285759Z"}],"declined":[],"relieved":["bob"],"missed_offers":{}}]],"deadlines":[[3,386.157881]],"followers":{"09bec5e643481e18c3711bd29f35a147":{"name":"ann","earlier":[1],"latest":2}},"finished":[[1,{"id":1,"parties":{"caller":{"profile":{"name":"ann","role":{"caller":90},"languages":["asl"],"specialties":[],"exclusions":[],"answer_within":30,"asks":false},"waiter":"6e874304d9850db8fa0c1a919d6921ed","place":1,"since":"2027-01-08T01:59:54.343615Z","declined":[]},"interpreters":[{"profile":{"name":"bob","role":"interpreter","languages":["asl"],"specialties":[],"exclusions":[],"answer_within":30,"asks":false},"waiter":"7af683573cc5e34c8a6941dc291632f8","place":2,"since":"2027-01-08T01:59:54.645063Z","declined":[]},{"profile":{"name":"dan","role":"interpreter","languages":["asl"],"specialties":[],"exclusions":[],"answer_within":30,"asks":false},"waiter":"dd75015ec429a34555e76cc536af633f","place":3,"since":"2027-01-08T01:59:54.946880Z","declined":[]}]},"confirmed":["bob","ann","dan"],"started":"2027-01-08T01:59:54.953062Z"}]],"last_place":5,"last_id":3}