{"box":"walmart-gone","storeroom":"cellar","destroyed_at":"2027-01-09T01:21:50.696Z","signatures":[{"name":"fay","role":{"approver":"finance"},"at":"2027-01-09T01:21:50.695Z"},{"name":"cora","role":"counsel","at":"2027-01-09T01:21:50.696Z"},{"name":"walt","role":"witness","at":"2027-01-09T01:21:50.696Z"},{"name":"wanda","role":"witness","at":"2027-01-09T01:21:50.696Z"}],"files":[{"code":"walmart-gone","description":{"title":"Papers","department":"finance","subjects":["Wal-Mart"],"first_date":"2001-01-01","last_date":"2001-12-31","schedule":"bills"},"schedule":{"title":"Bills","period":{"years":7},"start":"last_date"},"retention":{"through":"2008-12-31"}}]}
{"box":"suntrust-gone","storeroom":"cellar","destroyed_at":"2027-01-09T01:21:50.698Z","signatures":[{"name":"fay","role":{"approver":"finance"},"at":"2027-01-09T01:21:50.698Z"},{"name":"cora","role":"counsel","at":"2027-01-09T01:21:50.698Z"},{"name":"walt","role":"witness","at":"2027-01-09T01:21:50.698Z"},{"name":"wanda","role":"witness","at":"2027-01-09T01:21:50.698Z"}],"files":[{"code":"suntrust-gone","description":{"title":"Papers","department":"finance","subjects":["SunTrust"],"first_date":"2001-01-01","last_date":"2001-12-31","schedule":"bills"},"schedule":{"title":"Bills","period":{"years":7},"start":"last_date"},"retention":{"through":"2008-12-31"}}]}
{"box":"obrien-gone","storeroom":"cellar","destroyed_at":"2027-01-09T01:21:50.700Z","signatures":[{"name":"fay","role":{"approver":"finance"},"at":"2027-01-09T01:21:50.699Z"},{"name":"cora","role":"counsel","at":"2027-01-09T01:21:50.700Z"},{"name":"walt","role":"witness","at":"2027-01-09T01:21:50.700Z"},{"name":"wanda","role":"witness","at":"2027-01-09T01:21:50.700Z"}],"files":[{"code":"obrien-gone","description":{"title":"Papers","department":"finance","subjects":["Rent"],"first_date":"2001-01-01","last_date":"2001-12-31","schedule":"bills","matter":"lease"},"schedule":{"title":"Bills","period":{"years":7},"start":"last_date"},"matter_ended_on":"2012-01-01","retention":{"through":"2008-12-31"}}]}
{"box":"globex-gone","storeroom":"cellar","destroyed_at":"2027-01-09T01:21:50.702Z","signatures":[{"name":"fay","role":{"approver":"finance"},"at":"2027-01-09T01:21:50.701Z"},{"name":"cora","role":"counsel","at":"2027-01-09T01:21:50.702Z"},{"name":"walt","role":"witness","at":"2027-01-09T01:21:50.702Z"},{"name":"wanda","role":"witness","at":"2027-01-09T01:21:50.702Z"}],"files":[{"code":"globex-gone","description":{"title":"Papers","department":"finance","subjects":["Globex"],"first_date":"2001-01-01","last_date":"2001-12-31","schedule":"bills"},"schedule":{"title":"Bills","period":{"years":7},"start":"last_date"},"retention":{"through":"2008-12-31"}}]}
