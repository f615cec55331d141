// What a household has done at home, such as insulating the attic.
import ./housing { Name }
import ./logbook { ReadingDate }

pub const most_projects = 50

pub data ProjectDetails { name: Name, date: ReadingDate }

// An id only tells one home's projects apart.
pub data Project { key id: Int, details: ProjectDetails }
