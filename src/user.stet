// An applicant or a reviewer. Clerks aren't stored, since the operator lists them in a setting.
import ./department { DepartmentName }
import ./words { Label }

pub type Role = applicant | reviewer(DepartmentName)

// `token_hash` is the SHA-256 of their token in hex, or none if that was revoked.
pub data User { name: Label, role: Role, token_hash: Text? }
