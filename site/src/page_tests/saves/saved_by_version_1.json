{"meeting":{"plan":{"title":"","people":["Ana","Bo","Cy","Di"],"topics":["Rent"],"minutes":40,"reply_limit":2,"point_seconds":120,"reply_seconds":30},"floor":{"topic":"Rent","hands":[{"number":2,"person":"Cy","kind":"point","topic":"Rent","raised_at":10,"points_before":1},{"number":3,"person":"Ana","kind":"point","topic":"Rent","raised_at":30,"points_before":1}],"speaker":{"turn":{"hand":{"number":1,"person":"Di","kind":"point","topic":"Rent","raised_at":10,"points_before":0},"kind":"point"},"start":10},"finished":[{"turn":{"hand":{"number":0,"person":"Cy","kind":"procedure","topic":"Rent","raised_at":0,"points_before":0},"kind":"procedure"},"start":0,"length":10}],"next_number":4},"clock":{"counted_ms":0,"running_since":"2027-03-01T09:00:00.000252Z"},"is_over":false,"unmarked":{"hand":{"number":3,"person":"Ana","kind":"point","topic":"Rent","raised_at":30,"points_before":1},"raised":"2027-03-01T09:00:30.000252Z"}}}
