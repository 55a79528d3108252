// A reason to exit with 1, in words for the teacher.
pub data Failure { message: LogLine }
