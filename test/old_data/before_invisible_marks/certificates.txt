{"box":"acme-gone","storeroom":"cellar","destroyed_at":"2027-01-09T04:46:22.400Z","signatures":[{"name":"fay","role":{"approver":"finance"},"at":"2027-01-09T04:46:22.399Z"},{"name":"cora","role":"counsel","at":"2027-01-09T04:46:22.399Z"},{"name":"walt","role":"witness","at":"2027-01-09T04:46:22.399Z"},{"name":"wanda","role":"witness","at":"2027-01-09T04:46:22.400Z"}],"files":[{"code":"acme-gone","description":{"title":"Papers","department":"finance","subjects":["Acme​Corp"],"first_date":"2001-01-01","last_date":"2001-12-31","schedule":"bills"},"schedule":{"title":"Bills","period":{"years":7},"start":"last_date"},"retention":{"through":"2008-12-31"}}]}
{"box":"karfi-gone","storeroom":"cellar","destroyed_at":"2027-01-09T04:46:22.402Z","signatures":[{"name":"fay","role":{"approver":"finance"},"at":"2027-01-09T04:46:22.402Z"},{"name":"cora","role":"counsel","at":"2027-01-09T04:46:22.402Z"},{"name":"walt","role":"witness","at":"2027-01-09T04:46:22.402Z"},{"name":"wanda","role":"witness","at":"2027-01-09T04:46:22.402Z"}],"files":[{"code":"karfi-gone","description":{"title":"Papers","department":"finance","subjects":["Karfi"],"first_date":"2001-01-01","last_date":"2001-12-31","schedule":"bills"},"schedule":{"title":"Bills","period":{"years":7},"start":"last_date"},"retention":{"through":"2008-12-31"}}]}
{"box":"rocky-gone","storeroom":"cellar","destroyed_at":"2027-01-09T04:46:22.405Z","signatures":[{"name":"fay","role":{"approver":"finance"},"at":"2027-01-09T04:46:22.404Z"},{"name":"cora","role":"counsel","at":"2027-01-09T04:46:22.405Z"},{"name":"walt","role":"witness","at":"2027-01-09T04:46:22.405Z"},{"name":"wanda","role":"witness","at":"2027-01-09T04:46:22.405Z"}],"files":[{"code":"rocky-gone","description":{"title":"Papers","department":"finance","subjects":["Rent"],"first_date":"2001-01-01","last_date":"2001-12-31","schedule":"bills","matter":"lease"},"schedule":{"title":"Bills","period":{"years":7},"start":"last_date"},"matter_ended_on":"2012-01-01","retention":{"through":"2008-12-31"}}]}
{"box":"globex-gone","storeroom":"cellar","destroyed_at":"2027-01-09T04:46:22.408Z","signatures":[{"name":"fay","role":{"approver":"finance"},"at":"2027-01-09T04:46:22.407Z"},{"name":"cora","role":"counsel","at":"2027-01-09T04:46:22.408Z"},{"name":"walt","role":"witness","at":"2027-01-09T04:46:22.408Z"},{"name":"wanda","role":"witness","at":"2027-01-09T04:46:22.408Z"}],"files":[{"code":"globex-gone","description":{"title":"Papers","department":"finance","subjects":["Globex"],"first_date":"2001-01-01","last_date":"2001-12-31","schedule":"bills"},"schedule":{"title":"Bills","period":{"years":7},"start":"last_date"},"retention":{"through":"2008-12-31"}}]}
