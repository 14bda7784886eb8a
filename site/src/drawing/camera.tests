import ../rules/race

test "both views keep every hill in sight, from its feet to its church tower" {
  for field in race.run(race.usual_routes()).fields {
    for camera in [following(field.poses), whole_table()] {
      for pose in field.poses {
        expect camera.shows(project(pose.at)) and camera.shows(project(pose.at, pose.height()))
      }
    }
  }
}
