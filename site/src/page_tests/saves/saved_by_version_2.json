{"meeting":{"stet_version":2,"plan":{"title":"","people":["Ana","Bo","Cy","Di","Ed","Flo","Gus"],"topics":["Rent","Roof"],"minutes":40,"reply_limit":2,"point_seconds":120,"reply_seconds":30},"floor":{"topic":"Roof","hands":[{"number":1,"person":"Cy","kind":"point","topic":"Rent","raised_at":0,"points_before":1},{"number":2,"person":"Ana","kind":"reply","topic":"Roof","raised_at":0,"points_before":1}],"speaker":{"turn":{"hand":{"number":3,"person":"Bo","kind":"point","topic":"Roof","raised_at":10,"points_before":1},"kind":"point"},"start":10},"finished":[{"turn":{"hand":{"number":0,"person":"Di","kind":"point","topic":"Rent","raised_at":0,"points_before":0},"kind":"point"},"start":0,"length":10}],"next_number":4},"clock":{"counted_ms":0,"running_since":"2027-03-01T09:00:00.000252Z"},"is_over":false,"tapped":{"Di":{"hand":{"number":0,"person":"Di","kind":"point","topic":"Rent","raised_at":0,"points_before":0},"raised":"2027-03-01T09:00:00.000252Z"},"Cy":{"hand":{"number":1,"person":"Cy","kind":"point","topic":"Rent","raised_at":0,"points_before":1},"raised":"2027-03-01T09:00:00.000252Z"},"Bo":{"hand":{"number":3,"person":"Bo","kind":"point","topic":"Roof","raised_at":10,"points_before":1},"raised":"2027-03-01T09:00:10.000252Z"}}}}
