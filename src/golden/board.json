{"waiting":{"fay":{"profile":{"name":"fay","role":{"caller":30},"languages":["asl"],"specialties":[],"exclusions":[],"answer_within":30},"waiter":"0fc0599aa4d3667e30278c6d3fcc610e","place":5,"since":"2027-01-07T20:56:04.676023Z","declined":[]},"eve":{"profile":{"name":"eve","role":"interpreter","languages":["asl"],"specialties":[],"exclusions":[],"answer_within":30},"waiter":"9dfda48eaf3f9f788cf5ec0e0a5f7eb6","place":6,"since":"2027-01-07T20:56:04.677445Z","declined":[]}},"matches":[[2,{"id":2,"parties":{"caller":{"profile":{"name":"cat","role":{"caller":30},"languages":["asl"],"specialties":[],"exclusions":[],"answer_within":30},"waiter":"296c7817246dce23c8c74522eddef28d","place":3,"since":"2027-01-07T20:56:04.651616Z","declined":[]},"interpreters":[{"profile":{"name":"dan","role":"interpreter","languages":["asl"],"specialties":[],"exclusions":[],"answer_within":30},"waiter":"01f3314c6aaf7ec0c33a8f499760fc13","place":4,"since":"2027-01-07T20:56:04.652705Z","declined":[]}]},"confirmed":["dan","cat"],"started":"2027-01-07T20:56:04.672635Z"}],[3,{"id":3,"parties":{"caller":{"profile":{"name":"fay","role":{"caller":30},"languages":["asl"],"specialties":[],"exclusions":[],"answer_within":30},"waiter":"0fc0599aa4d3667e30278c6d3fcc610e","place":5,"since":"2027-01-07T20:56:04.676023Z","declined":[]},"interpreters":[{"profile":{"name":"eve","role":"interpreter","languages":["asl"],"specialties":[],"exclusions":[],"answer_within":30},"waiter":"9dfda48eaf3f9f788cf5ec0e0a5f7eb6","place":6,"since":"2027-01-07T20:56:04.677445Z","declined":[]}]},"confirmed":["fay"]}]],"kept_places":{"ann":{"place":1,"since":"2027-01-07T20:56:03.942799Z","is_caller":true}},"finished":[[1,{"id":1,"parties":{"caller":{"profile":{"name":"ann","role":{"caller":30},"languages":["asl"],"specialties":[],"exclusions":[],"answer_within":30},"waiter":"af68a263abb438e4fdfa9e0e52019df5","place":1,"since":"2027-01-07T20:56:03.942799Z","declined":[]},"interpreters":[{"profile":{"name":"bob","role":"interpreter","languages":["asl"],"specialties":[],"exclusions":[],"answer_within":30},"waiter":"1e1a4957973693c1eba5fc41df0a8d37","place":2,"since":"2027-01-07T20:56:04.144480Z","declined":[]}]},"confirmed":["ann","bob"],"started":"2027-01-07T20:56:04.445807Z"}]],"last_place":6,"last_id":3}
