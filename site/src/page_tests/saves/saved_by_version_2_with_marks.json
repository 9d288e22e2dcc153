{"meeting":{"stet_version":2,"plan":{"title":"","people":["Ana","Bo","Cy"],"topics":["Rent","Roof"],"topic_minutes":{},"minutes":40,"reply_limit":2,"point_seconds":120,"reply_seconds":30},"floor":{"topic":"Roof","hands":[{"number":0,"person":"Ana","kind":"point","topic":"Rent","raised_at":0,"points_before":0},{"number":1,"person":"Bo","kind":"point","topic":"Roof","raised_at":0,"points_before":0},{"number":2,"person":"Cy","kind":"reply","topic":"Rent","raised_at":0,"points_before":0}],"finished":[],"next_number":3},"clock":{"counted_ms":0,"running_since":"2027-03-01T09:00:00.000252Z"},"is_over":false,"tapped":{"Ana":{"hand":{"number":0,"person":"Ana","kind":"point","topic":"Rent","raised_at":0,"points_before":0},"raised":"2027-03-01T09:00:00.000252Z"},"Bo":{"hand":{"number":1,"person":"Bo","kind":"point","topic":"Rent","raised_at":0,"points_before":0},"raised":"2027-03-01T09:00:00.000252Z"},"Cy":{"hand":{"number":2,"person":"Cy","kind":"point","topic":"Rent","raised_at":0,"points_before":0},"raised":"2027-03-01T09:00:00.000252Z"}},"visits":[{"topic":"Rent","end":1}]}}
