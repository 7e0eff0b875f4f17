# awk -v films=N -v shots=N -v min_cost=MS -v max_cost=MS -v max_frames=N -f big_job.awk
#
# Prints a job in which each film has that many shots, of 24 to max_frames frames. A film's frames
# all cost the same.

BEGIN {
  min_frames = 24
  for (film = 0; film < films; film++) {
    printf "film f%d\nshots %dms", film, min_cost + film % (max_cost - min_cost + 1)
    for (shot = 0; shot < shots; shot++) {
      printf " %d", min_frames + (film * 31 + shot * 17) % (max_frames - min_frames + 1)
    }
    print ""
  }
}
